# Toner in Forgotten Cupboards

An HTTP service on Postgres that infers the spare cartridges on each office floor, and holds back
the orders that a nearby spare can fill.
