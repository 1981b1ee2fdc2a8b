import zone { Zone }

// A time zone as the server knows it, in a TZif file. The page writes times by this, since a
// device's own rules may be out of date or missing.
pub data ZoneRules { tzif: List<u8> }

pub fn ZoneRules.load(self) -> Zone {
  zone.parse_tzif(@tzif) else panic("the server sends only its own files")
}
