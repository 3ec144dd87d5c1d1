# runrules
A Stet package that matches readings against a table of run, trend and zone rules.
