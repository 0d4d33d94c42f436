# Tidying Preinstall Profiles

An HTTP service on Postgres that holds what each computer model ships with. It lifts repeated choices into shared profiles, or dissolves those profiles, without changing any model.
