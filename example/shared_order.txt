translate_columns
find_genus
