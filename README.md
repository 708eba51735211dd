# Where Old Links Should Lead

An HTTP service on Postgres that resolves a documentation link by the date that it was cited.
