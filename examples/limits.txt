# Limits to add to tuesday.txt.
late-limit 2%
wait-limit 20
wait-limit 10 checkup
