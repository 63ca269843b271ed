# files: legacy/call_schedule.py
