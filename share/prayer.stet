// A prayer as the server sends it, and what the page sends back to assign it.
import time { Date }
import ./dates { DiaryDate }
import ./temple_names { Ceremony, Geh }
import ./temple_year { Day }

// A priest's id and his name.
pub data Named { key id: Text, name: Text }

// One date of a request. It's flagged while it has no priest.
pub data Prayer {
  request_id: Text,
  date: Date,
  geh: Geh,
  calendar: Text,
  day: Day,
  ceremony: Ceremony,
  in_memory_of: Text,
  note: Text,
  family: Text,
  priest: Named?,
  is_prayed: Bool,
}

// One date of a request, and the priest who was down for it when someone looked.
pub data Assignment { request_id: Text, date: DiaryDate, priest_id: Text? }

pub fn assignment_of(prayer: Prayer) -> Assignment {
  Assignment { request_id: prayer.request_id, date: prayer.date, priest_id: prayer.priest?.id }
}
