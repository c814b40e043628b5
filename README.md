# Implied Spread Book

An HTTP service on Postgres. Feed machines post outright and calendar-spread quotes, and screens read each month's book with the prices that the spreads imply.
