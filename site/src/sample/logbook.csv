Date, Kind of work, Hours, Notes
6/22/26, Material, 4, Mercy - sorted gang box
6/22/26, conduit, 4, Mercy - underground PVC
6/23/26, Conduit, 8
6/24/26, conduit, 8, clinic - underground PVC
6/25/26, Conduit, 8
6/26/26, conduit, 8 hrs, Mercy - underground PVC
6/29/26, Conduit, 8, Mercy - in-wall rough
6/30/26, EMT, 8, clinic - underground PVC
7/1/26, EMT, 8, clinic - bent offsets w/ Ray
7/2/26, EMT, 8, clinic - in-wall rough
7/6/26, Pipe, 8 hrs, same
7/7/26, Conduit, 8 hrs
7/8/26, EMT, 8
7/9/26, Wire pull, 8, same
7/10/26, Wiring, 8, same
7/13/26, Wiring, 8, Mercy - pulled feeders
7/14/26, Pipe, 8, Mercy - strut and racks overhead
7/14/26, Pipe, 8, Mercy - strut and racks overhead
7/15/26, Conduit, 8, Mercy - boxes and supports
7/16/26, Wire pull, 8, Mercy - home runs w/ Dee
7/17/26, MC cable, 7:30, Mercy - pulled feeders
7/20/26, Wire pull, 8, clinic - home runs w/ Dee
7/21/26, wire, 8, Mercy - pulled feeders
7/22/26, Gear, 8
7/23/26, Conduit, 8, Lincoln Elem - ran 3/4 EMT in corridor
7/24/26, Pipe, 8, Lincoln Elem - underground PVC
7/27/26, conduit, 10, Lincoln - strut and racks overhead
7/28/26, conduit, 8, Lincoln Elem - in-wall rough
7/29/26, Pipe, 8, Lincoln Elem - stub-ups before the pour
7/30/26, Conduit, 8, Lincoln - bent offsets w/ Ray
7/31/26, EMT, 8, Lincoln Elem - ran 3/4 EMT in corridor
8/3/26, Pipe, 8, Lincoln - 2 in. rigid w/ Ray
8/4/26, Conduit, 8, Lincoln - underground PVC
8/5/26, Wiring, 8, Lincoln - spliced and tagged
8/6/26, Wire pull, 9, Lincoln Elem - home runs w/ Dee
8/7/26, Wire pull, 9, Lincoln Elem - pulled feeders
8/10/26, Wiring, 8 hrs, Lincoln - labeled and megged
8/10/26, Fixtures, 8 hrs, Lincoln - receptacles and plates
8/11/26, wire, 8, Lincoln - pulled feeders
8/12/26, Wiring, 8, Lincoln - home runs w/ Dee
8/13/26, wire, 8, Lincoln - pulled branch circuits
8/14/26, Conduit, 8, Lincoln - ran 3/4 EMT in corridor
8/18/26, Fixtures, 8, Lincoln - occupancy sensors
8/19/26, lights, 8, Lincoln - hung 2x4 troffers
8/20/26, Devices, 8, Lincoln Elem - receptacles and plates
8/21/26, Lighting, 8, Lincoln - occupancy sensors
Mon 8/24/26, Lighting, 8, Lincoln - hung 2x4 troffers
Tue 8/25/26, fire alarm, 8, Lincoln Elem - smokes and strobes
Wed 8/26/26, fire alarm, 8
Thu 8/27/26, fire alarm, 6, Lincoln - duct detectors
Thu 8/27/26, Material, 2, Lincoln Elem - unloaded truck
Fri 8/28/26, panel work, 8
Mon 8/31/26, panel work, 8, Mercy - mounted tubs
Tue 9/1/26, panel work, 8, clinic - set transformer w/ Dee
Wed 9/2/26, panel work, 8, Mercy - grounding and bonding
Thu 9/3/26, Motors, 8, Mercy - VFD terminations
Fri 9/4/26, Controls, 6, Mercy - disconnects for air handlers
Tue 9/8/26, Fixtures, 8, Mercy - receptacles and plates
Wed 9/9/26, Lighting, 8, clinic - hung 2x4 troffers
Thu 9/10/26, Lighting, 8, Mercy - occupancy sensors
Fri 9/11/26, lights, 8, Mercy - exit signs
Mon 9/14/26, Fixtures, 8.5, Mercy - trim out
Tue 9/15/26, Fixtures, 8.5, Mercy - site lights on the lift
Wed 9/16/26, Lighting, 8.5, Mercy - hung 2x4 troffers
Thu 9/17/26, Fixtures, 8.5, clinic - occupancy sensors
Fri 9/18/26, Devices, 8.5, Mercy - site lights on the lift
Mon 9/21/26, fire alarm, 8, Mercy - pull stations
Tue 9/22/26, Fire alarm, 8, Mercy - smokes and strobes
Wed 9/23/26, Fixtures, 8, clinic - site lights on the lift
Thu 9/24/26, EMT, 8, Eastside - stub-ups before the pour
Fri 9/25/26, Conduit, 8, waterworks - ran 3/4 EMT in corridor
Mon 9/28/26, Conduit, 8, waterworks - in-wall rough
Tue 9/29/26, conduit, 8, waterworks - strut and racks overhead
Wed 9/30/26, conduit, 3, Eastside - rained out at 10
Thu 10/1/26, Conduit, 8, waterworks - ran 3/4 EMT in corridor
Fri 10/2/26, conduit, 8, waterworks - 2 in. rigid w/ Ray
Oct 5 2026, Wiring, 8, Eastside - spliced and tagged
Oct 6 2026, wire, 8, Eastside - labeled and megged
Oct 7 2026, Wire pull, 8, waterworks - made up boxes
Oct 8 2026, MC cable, 8, Eastside - pulled branch circuits
Oct 9 2026, Cleanup, 8, OSHA class at the hall
Oct 12 2026, Panels, 8, Eastside - terminated panel L2
Oct 13 2026, Gear, 8.25, Eastside - set transformer w/ Dee
Oct 14 2026, Panels, 8, waterworks - torqued and labeled
Oct 15 2026, Pipe, 8, lofts - underground PVC
Oct 16 2026, Conduit, 8, lofts - boxes and supports
Oct 19 2026, Wiring, 8, waterworks - labeled and megged
Oct 20 2026, Controls, 8, waterworks - disconnects for air handlers
Oct 21 2026, Motors, 8, waterworks - float switches
Oct 22 2026, Gear, 8, waterworks - grounding and bonding
Oct 23 2026, Gear, 8, Eastside - mounted tubs
Oct 24 2026, motor controls, 7 hrs, Eastside - shutdown, swapped pump 2 starter
Oct 26 2026, motor controls, 8, waterworks - disconnects for air handlers
Oct 27 2026, Controls, 8, same
Oct 28 2026, Controls, 4, waterworks - disconnects for air handlers
Oct 28 2026, Wire pull, 4, waterworks - labeled and megged
Oct 29 2026, Wiring, 8, Alder - spliced and tagged
Oct 30 2026, Wiring, 8, Alder - pulled branch circuits
Nov 2 2026, motor controls, 8 hrs, waterworks - VFD terminations
Nov 3 2026, Controls, 8, Eastside - disconnects for air handlers
Nov 5 2026, wire, 8, lofts - pulled branch circuits
Nov 6 2026, Wire pull, 8, Alder - spliced and tagged
11/9/26, motor controls, 8, Eastside - checked rotation
11/10/26, Material, 6, Eastside - unloaded truck
11/11/26, Wiring, 8, lofts - spliced and tagged
11/12/26, Wiring, 8, Alder - made up boxes
11/13/26, Wire pull, 8, Alder - pulled feeders
11/16/26, MC cable, 8, Alder - pulled branch circuits
11/17/26, Gear, 8, Alder - set transformer w/ Dee
11/18/26, panel work, 8, Alder - terminated panel L2
11/19/26, Gear, 8, Alder - mounted tubs
11/20/26, Conduit, 8, lofts - underground PVC
11/23/26, Gear, 8, Alder - terminated panel L2
11/24/26, Panels, 8, Alder - grounding and bonding
11/25/26, Devices, 6:30, Alder - receptacles and plates
11/30/26, Fire alarm, 8, Alder - pull stations
12/1/26, fire alarm, 8, lofts - smokes and strobes
12/2/26, lights, 8, Mercy - hung 2x4 troffers
12/3/26, lights, 8, Mercy - site lights on the lift
12/4/26, Lighting, 8, Mercy - exit signs
12/7/26, Fixtures, 8, Alder - receptacles and plates
12/8/26, Lighting, 8, lofts - exit signs
12/9/26, fire alarm, 8, lofts - smokes and strobes
12/10/26, fire alarm, 6, lofts - pull stations
12/10/26, Devices, 2, Alder - exit signs
12/11/26, Fixtures, 8, Alder - trim out
12/14/26, Devices, 8, Alder - receptacles and plates
12/15/26, Lighting, 8, Alder - occupancy sensors
12/16/26, wire, 8, same
12/17/26, Conduit, 8, lofts - 2 in. rigid w/ Ray
12/18/26, Material, 4, lofts - sorted gang box
