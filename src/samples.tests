// A sample table that the tests share.
import ./schema { Schema }
import ./value { Kind, Value }

pub fn orders() -> Schema { Schema.parse("id:int, who:text, day:date") }
pub fn date(text: Str) -> Value { Kind.date.parse(text) else panic("that's a date") }
