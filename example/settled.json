[
  { "rider": "ann", "journeys": [
    { "charged": 500, "taps": [
      { "at": "2027-01-04T08:00:00Z", "kind": "on", "stop": "Market", "vehicle": "bus-7" }
    ] },
    { "charged": 300, "taps": [
      { "at": "2027-01-04T08:30:00Z", "kind": "on", "stop": "Station", "vehicle": "bus-2" },
      { "at": "2027-01-04T08:50:00Z", "kind": "off", "stop": "Hospital", "vehicle": "bus-2" }
    ] }
  ] },
  { "rider": "bo", "journeys": [
    { "charged": 450, "taps": [
      { "at": "2027-01-05T08:00:00Z", "kind": "on", "stop": "Market", "vehicle": "bus-9" },
      { "at": "2027-01-05T08:40:00Z", "kind": "off", "stop": "Airport", "vehicle": "bus-9" }
    ] },
    { "charged": 450, "taps": [
      { "at": "2027-01-06T08:00:00Z", "kind": "on", "stop": "Market", "vehicle": "bus-9" },
      { "at": "2027-01-06T08:40:00Z", "kind": "off", "stop": "Airport", "vehicle": "bus-9" }
    ] }
  ] },
  { "rider": "cy", "journeys": [
    { "charged": 500, "taps": [
      { "at": "2027-01-04T09:00:00Z", "kind": "on", "stop": "Market", "vehicle": "bus-4" }
    ] }
  ] }
]
