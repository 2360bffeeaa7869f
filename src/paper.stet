// What to print on a page or a sheet.
import json { Json }
import ./question { Origin }

// A `heading` or a `caption` is only on a sheet, where a caption names one part of a record.
pub type Purpose = answer | reference | heading | caption

// Characters to print one to a cell, from this position rightward. A space is a blank cell.
pub data Run { row: Int, column: Int, text: Text, purpose: Purpose, of: Origin? = none }

pub data Paper { number: Int, rows: Int, columns: Int, runs: List<Run> = [] }
pub Paper is Json
