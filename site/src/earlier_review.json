{
 "records": {
  "apprentice": "Ann Lee",
  "employer": "Volt Co.",
  "coordinator": "",
  "step": "second",
  "logbook": "7/6/26, Conduit, 8.5\n9/7/26, Fire watch, 8",
  "timesheets": "Week ending, Job, Cost code, Hours, Pay code\n7/12/26, Mercy, 16-100, 8, REG\n9/13/26, Mercy, 16-100, 8, HOL"
 },
 "ledger": {
  "entries": [
   {
    "source": {
     "logged": "conduit"
    },
    "date": "2026-07-06",
    "week_ending": "2026-07-12",
    "hours": 850,
    "job": "",
    "remark": ""
   },
   {
    "source": "worked",
    "date": "2026-07-12",
    "week_ending": "2026-07-12",
    "hours": 800,
    "job": "Mercy",
    "remark": "16-100"
   },
   {
    "source": {
     "logged": "alarm"
    },
    "date": "2026-09-07",
    "week_ending": "2026-09-13",
    "hours": 800,
    "job": "",
    "remark": ""
   },
   {
    "source": "worked",
    "date": "2026-09-13",
    "week_ending": "2026-09-13",
    "hours": 800,
    "job": "Mercy",
    "remark": "16-100"
   }
  ],
  "open": [],
  "decisions": [
   {
    "parts": [
     {
      "index": 2,
      "entry": {
       "source": {
        "logged": "alarm"
       },
       "date": "2026-09-07",
       "week_ending": "2026-09-13",
       "hours": 800,
       "job": "",
       "remark": ""
      },
      "start": 0,
      "hours": 800
     },
     {
      "index": 3,
      "entry": {
       "source": "worked",
       "date": "2026-09-13",
       "week_ending": "2026-09-13",
       "hours": 800,
       "job": "Mercy",
       "remark": "16-100"
      },
      "start": 0,
      "hours": 800
     }
    ],
    "verdict": {
     "ruling": "paired",
     "adjusted": "other",
     "note": ""
    }
   },
   {
    "parts": [
     {
      "index": 0,
      "entry": {
       "source": {
        "logged": "conduit"
       },
       "date": "2026-07-06",
       "week_ending": "2026-07-12",
       "hours": 850,
       "job": "",
       "remark": ""
      },
      "start": 0,
      "hours": 850
     },
     {
      "index": 1,
      "entry": {
       "source": "worked",
       "date": "2026-07-12",
       "week_ending": "2026-07-12",
       "hours": 800,
       "job": "Mercy",
       "remark": "16-100"
      },
      "start": 0,
      "hours": 800
     }
    ],
    "verdict": {
     "ruling": {
      "accepted": "timesheets"
     },
     "adjusted": "conduit",
     "note": "The difference is rounding."
    }
   }
  ]
 }
}
