# Six months of relief, granted afterward, across the change of tax year.
from 2024-01-01
until 2024-06-30
rate basic 17.5%
