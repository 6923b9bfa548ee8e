# Thirteen Weeks of Cash

An HTTP service on Postgres that forecasts a company's weekly cash in pesos and dollars.
