# staged

A Stet package that walks shared data structures, such as indexes and fields, through delete-only,
write-only, backfill and public stages while many processes keep using them.
