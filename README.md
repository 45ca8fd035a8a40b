# Pavement treatment budget

An HTTP service on Postgres that plans ten years of pavement treatments under yearly budgets.
