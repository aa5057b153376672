# files: legacy/stockroom.py
