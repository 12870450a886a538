# files: legacy/outage_credits.py
