# Rocket apogee reconstruction

An HTTP service, on Postgres, that finds the apogee in a rocketry club's altimeter logs.
