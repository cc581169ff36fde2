# Quotation Permissions Chaser

An HTTP service on Postgres that finds which of a book's quotations need permission, chases their rights holders, and holds the press date until they're cleared.
