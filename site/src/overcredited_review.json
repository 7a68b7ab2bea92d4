{
 "records": {
  "apprentice": "Ann Lee",
  "employer": "Volt Co.",
  "coordinator": "",
  "step": "second",
  "logbook": "7/6/26, wire, 8\n7/20/26, wire, 8",
  "timesheets": "7/12/26, Depot, 8\n7/26/26, Depot, 8"
 },
 "ledger": {
  "entries": [
   {
    "source": {
     "logged": "wiring"
    },
    "date": "2026-07-06",
    "week_ending": "2026-07-12",
    "hours": 800,
    "job": "",
    "remark": ""
   },
   {
    "source": "worked",
    "date": "2026-07-12",
    "week_ending": "2026-07-12",
    "hours": 800,
    "job": "Depot",
    "remark": ""
   },
   {
    "source": {
     "logged": "wiring"
    },
    "date": "2026-07-20",
    "week_ending": "2026-07-26",
    "hours": 800,
    "job": "",
    "remark": ""
   },
   {
    "source": "worked",
    "date": "2026-07-26",
    "week_ending": "2026-07-26",
    "hours": 800,
    "job": "Depot",
    "remark": ""
   }
  ],
  "open": [],
  "decisions": [
   {
    "parts": [
     {
      "index": 0,
      "entry": {
       "source": {
        "logged": "wiring"
       },
       "date": "2026-07-06",
       "week_ending": "2026-07-12",
       "hours": 800,
       "job": "",
       "remark": ""
      },
      "start": 0,
      "hours": 800
     },
     {
      "index": 3,
      "entry": {
       "source": "worked",
       "date": "2026-07-26",
       "week_ending": "2026-07-26",
       "hours": 800,
       "job": "Depot",
       "remark": ""
      },
      "start": 0,
      "hours": 800
     }
    ],
    "verdict": {
     "ruling": "joined",
     "adjusted": "other",
     "note": ""
    }
   },
   {
    "parts": [
     {
      "index": 1,
      "entry": {
       "source": "worked",
       "date": "2026-07-12",
       "week_ending": "2026-07-12",
       "hours": 800,
       "job": "Depot",
       "remark": ""
      },
      "start": 0,
      "hours": 800
     }
    ],
    "verdict": {
     "ruling": {
      "accepted": "timesheets"
     },
     "adjusted": "other",
     "note": "Phoned."
    }
   },
   {
    "parts": [
     {
      "index": 2,
      "entry": {
       "source": {
        "logged": "wiring"
       },
       "date": "2026-07-20",
       "week_ending": "2026-07-26",
       "hours": 800,
       "job": "",
       "remark": ""
      },
      "start": 0,
      "hours": 800
     }
    ],
    "verdict": {
     "ruling": {
      "accepted": "logbook"
     },
     "adjusted": "other",
     "note": "Phoned."
    }
   }
  ]
 }
}
