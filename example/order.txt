translate_columns
strip_spaces
look_up_family
split_name
tidy_collector
set_country
