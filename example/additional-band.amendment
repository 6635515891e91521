# A new top band: its rate, and the income at which it starts.
from 2025-04-06
introduce rate additional 45% after rate higher
introduce threshold additional_band 125140
