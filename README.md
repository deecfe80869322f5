# Ownership filings and market shares

An HTTP service that stages company ownership filings, works out who controls whom, and previews how a market's concentration would change.
