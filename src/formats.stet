// Reads the fare office's files. The JSON is read strictly, so a misspelled rule isn't ignored.
import csv
import json
import ../fares { Account, Rules, Tap, Tariff, Upload }
import ./trips { Kind, Name }

data Row { rider: Name, at: Moment, kind: Kind, stop: Name, vehicle: Name, received: Moment }

Row is csv.Csv

pub fn read_tariff(text: Str) -> Tariff { Tariff.new(json.decode_strict<Rules>(text)) }

pub fn read_accounts(text: Str) -> List<Account> { json.decode_strict<List<Account>>(text) }

pub fn read_uploads(text: Str) -> List<Upload> {
  csv.decode<Row>(text, ',').map(row => {
    tap = Tap { at: row.at, kind: row.kind, stop: row.stop, vehicle: row.vehicle }
    Upload { rider: row.rider, tap, received: row.received }
  })
}
