# files: python/pricer.py
