rider,at,kind,stop,vehicle,received
ann,2027-01-04T08:15:00Z,off,Station,bus-7,2027-01-08T02:00:00Z
bo,2027-01-04T17:00:00Z,on,Airport,bus-7,2027-01-08T02:00:00Z
bo,2027-01-04T17:40:00Z,off,Market,bus-7,2027-01-08T02:00:00Z
ann,2027-01-04T08:15:00Z,off,Station,bus-7,2027-01-09T02:00:00Z
cy,2027-01-04T09:10:00Z,off,Station,bus-4,2027-01-20T02:00:00Z
cy,2027-01-05T09:00:00Z,on,Market,bus-4,2027-01-20T02:00:00Z
cy,2027-01-05T09:10:00Z,off,Station,bus-4,2027-01-20T02:00:00Z
