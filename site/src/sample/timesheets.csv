Week ending, Job, Hours, Pay code
06/28/2026, 2417 Mercy Clinic, 40.00, REG
07/05/2026, 2417 Mercy Clinic, 32.00, REG
07/05/2026, Holiday, 8.00, HOL
07/12/2026, 2417 Mercy Clinic, 40.00, REG
07/19/2026, 2417 Mercy Clinic, 39.50, REG
07/26/2026, 2417 Mercy Clinic, 24.00, REG
07/26/2026, 2431 Lincoln Elementary, 16.00, REG
08/02/2026, 2431 Lincoln Elementary, 24.00, REG
08/09/2026, 2431 Lincoln Elementary, 40.00, REG
08/09/2026, 2431 Lincoln Elementary, 2.00, OT
08/16/2026, 2431 Lincoln Elementary, 40.00, REG
08/23/2026, 2431 Lincoln Elementary, 40.00, REG
08/30/2026, 2431 Lincoln Elementary, 40.00, REG
09/06/2026, 2417 Mercy Clinic, 38.00, REG
09/13/2026, 2417 Mercy Clinic, 32.00, REG
09/13/2026, Holiday, 8.00, HOL
09/20/2026, 2417 Mercy Clinic, 40.00, REG
09/27/2026, 2417 Mercy Clinic, 24.00, REG
09/27/2026, 2452 Eastside Waterworks, 16.00, REG
10/04/2026, 2452 Eastside Waterworks, 35.00, REG
10/11/2026, 2452 Eastside Waterworks, 32.00, REG
10/18/2026, 2452 Eastside Waterworks, 24.00, REG
10/18/2026, 2460 Alder Lofts, 16.00, REG
10/25/2026, 2452 Eastside Waterworks, 40.00, REG
11/01/2026, 2452 Eastside Waterworks, 24.00, REG
11/01/2026, 2460 Alder Lofts, 16.00, REG
11/08/2026, 2452 Eastside Waterworks, 24.00, REG
11/08/2026, 2460 Alder Lofts, 16.00, REG
11/15/2026, 2452 Eastside Waterworks, 14.00, REG
11/15/2026, 2460 Alder Lofts, 24.00, REG
11/22/2026, 2460 Alder Lofts, 40.00, REG
11/29/2026, 2460 Alder Lofts, 22.50, REG
11/29/2026, Holiday, 16.00, HOL
12/06/2026, 2417 Mercy Clinic, 24.00, REG
12/13/2026, 2460 Alder Lofts, 40.00, REG
12/20/2026, 2460 Alder Lofts, 36.00, REG
