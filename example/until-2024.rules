# With no `from`, a period starts with the calendar.
until 2024-04-05
rate basic 20%
rate higher 40%
threshold allowance 12000
threshold higher_band 50000
