ann: refund 4.75
  before  *  Mon 2027-01-04  08:00 on Market                                                           5.00
          *  Mon 2027-01-04  08:30 on Station, 08:50 off Hospital                                      3.00
  after   *  Mon 2027-01-04  08:00 on Market, 08:15 off Station, 08:30 on Station, 08:50 off Hospital  3.25  fare 3.25, 1 transfer

bo: collect 3.00
  before     Tue 2027-01-05  08:00 on Market, 08:40 off Airport  4.50
          *  Wed 2027-01-06  08:00 on Market, 08:40 off Airport  4.50
  after   *  Mon 2027-01-04  17:00 on Airport, 17:40 off Market  4.50  fare 4.50
             Tue 2027-01-05  08:00 on Market, 08:40 off Airport  4.50  fare 4.50
          *  Wed 2027-01-06  08:00 on Market, 08:40 off Airport  3.00  fare 4.50, 1.50 over the weekly cap

cy: refund 3.00
  before  *  Mon 2027-01-04  09:00 on Market                     5.00
  after   *  Mon 2027-01-04  09:00 on Market, 09:10 off Station  2.00  fare 2.00
          *  Tue 2027-01-05  09:00 on Market, 09:10 off Station  0.00  fare 2.00, 2.00 waived after the deadline
