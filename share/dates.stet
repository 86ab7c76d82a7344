// Ordinary dates, as the diary uses them.
import time { Date }

// The range catches a mistyped year, and leaves room to count forward and back from any such date.
pub type DiaryDate = Date where 1900 <= it.year <= 2199, "Enter a date from 1900 to 2199."
