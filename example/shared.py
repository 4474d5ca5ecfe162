"""Cleaning steps that serve many collections, and so test for their fields."""
SPANISH_NAMES = {"especie": "scientificName", "altitud": "elevation"}


def translate_columns(record):
    for old, new in SPANISH_NAMES.items():
        if old in record:
            record[new] = record.pop(old)


def find_genus(record):
    record["genus"] = record["scientificName"].split()[0]
