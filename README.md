# The Whip's Changing Numbers

An HTTP service on Postgres that keeps a chamber's attendance records for a party whip.
