# files: python/camp_scoring.py
