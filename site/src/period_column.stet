// This isn't in prayer_parts.stet, or screens that have no table would download data_table.
import extra/data_table { Column, FilterOption }
import ../../share/temple_names { Geh }

// A table's column for the prayer period, which can be filtered by it.
pub fn period_column(field: Str) -> Column {
  periods = Geh.all.map(geh => FilterOption { value: geh.name, label: geh.label })
  data_table.column(field, "Period", options: periods)
}
