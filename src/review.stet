// Makes the selection by both formulas, and finds where they disagree.
import ./camp { Camp }
import ./older
import ./ranks { Merit }
import ./team { TeamSize, Verdict }

// Each list has an item for each student.
pub data Selection { places: List<Int?>, verdicts: List<Verdict> }

pub data Comparison {
  merits: List<Merit?>,
  scaled: List<older.Standing?>,
  by_ranks: Selection,
  by_scaling: Selection,
}

fn selection(take places: List<Int?>, size: TeamSize) -> Selection {
  verdicts = team.select(places, size)
  Selection { places, verdicts }
}

pub fn compare(camp: Camp, size: TeamSize) -> Comparison {
  merits = ranks.merits(camp)
  scaled = older.standings(camp)
  by_ranks = selection(ranks.places(merits), size)
  by_scaling = selection(scaled.map(own => own?.place), size)
  Comparison { merits, scaled, by_ranks, by_scaling }
}

// Says whether a student's team place differs between two selections. One who is out in the first
// and has no score in the second is off the team both times.
pub fn Selection.differs_for(self, other: Selection, student: Size) -> Bool {
  match (@verdicts[student], other.verdicts[student]) {
    (:out | :unranked, :out | :unranked) => false
    (before, after) => before != after
  }
}
