# The flood relief ends with its tax year after all.
from 2024-04-06
until 2024-06-30
rate basic 20%
