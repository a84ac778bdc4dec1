// Reports go by weeks, which run from Monday to Sunday.
import time

pub type Day = time.Date where 2000 <= it.year <= 2999, "Choose a date from the year 2000 on."
