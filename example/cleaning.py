"""Cleaning steps for specimen records, with a few mistakes for the tracer to find."""
SPANISH_NAMES = {"especie": "scientificName", "provincia": "stateProvince"}


def rename(record, old, new):
    record[new] = record.pop(old)


def translate_columns(record):
    for old, new in SPANISH_NAMES.items():
        rename(record, old, new)


def strip_spaces(record):
    for key, value in record.items():
        record[key] = value.strip()


def look_up_family(record):
    return {**record, "family": FAMILIES.get(record["genus"])}


def split_name(record):
    record["genus"], _, record["specificEpithet"] = record["scientificName"].partition(" ")


def tidy_collector(record):
    if record.get("colector"):
        record["colector"] = record["colector"].title()


def set_country(record):
    record["country"] = "Costa Rica"
