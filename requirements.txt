# files: legacy/old_vacation.py
