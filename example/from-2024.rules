# With no `until`, a period runs to the calendar's end.
from 2024-04-06
rate basic 20%
rate higher 40%
threshold allowance 12500
threshold higher_band 52000
