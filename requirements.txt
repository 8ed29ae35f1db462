# files: legacy/oldsheet.py
