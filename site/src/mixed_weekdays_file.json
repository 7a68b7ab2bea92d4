{
 "file": {
  "review": {
   "records": {
    "apprentice": "Ann Lee",
    "employer": "Volt Co.",
    "coordinator": "",
    "step": "second",
    "logbook": "7/6/26, Wire, 8\n7/13/26, Wire, 8\n7/20/26, Wire, 8\n7/27/26, Wire, 8\n8/3/26, Wire, 8",
    "timesheets": "7/10/26, A, 8\n7/17/26, A, 8\n7/24/26, A, 8\n8/2/26, B, 8\n8/9/26, B, 8"
   },
   "ledger": {
    "entries": [
     {
      "source": {
       "logged": "wiring"
      },
      "date": "2026-07-06",
      "week_ending": "2026-07-10",
      "hours": 800,
      "job": "",
      "remark": ""
     },
     {
      "source": "worked",
      "date": "2026-07-10",
      "week_ending": "2026-07-10",
      "hours": 800,
      "job": "A",
      "remark": ""
     },
     {
      "source": {
       "logged": "wiring"
      },
      "date": "2026-07-13",
      "week_ending": "2026-07-17",
      "hours": 800,
      "job": "",
      "remark": ""
     },
     {
      "source": "worked",
      "date": "2026-07-17",
      "week_ending": "2026-07-17",
      "hours": 800,
      "job": "A",
      "remark": ""
     },
     {
      "source": {
       "logged": "wiring"
      },
      "date": "2026-07-20",
      "week_ending": "2026-07-24",
      "hours": 800,
      "job": "",
      "remark": ""
     },
     {
      "source": "worked",
      "date": "2026-07-24",
      "week_ending": "2026-07-24",
      "hours": 800,
      "job": "A",
      "remark": ""
     },
     {
      "source": {
       "logged": "wiring"
      },
      "date": "2026-07-27",
      "week_ending": "2026-07-31",
      "hours": 800,
      "job": "",
      "remark": ""
     },
     {
      "source": "worked",
      "date": "2026-08-02",
      "week_ending": "2026-08-07",
      "hours": 800,
      "job": "B",
      "remark": ""
     },
     {
      "source": {
       "logged": "wiring"
      },
      "date": "2026-08-03",
      "week_ending": "2026-08-07",
      "hours": 800,
      "job": "",
      "remark": ""
     },
     {
      "source": "worked",
      "date": "2026-08-09",
      "week_ending": "2026-08-14",
      "hours": 800,
      "job": "B",
      "remark": ""
     }
    ],
    "open": [
     {
      "index": 6,
      "entry": {
       "source": {
        "logged": "wiring"
       },
       "date": "2026-07-27",
       "week_ending": "2026-07-31",
       "hours": 800,
       "job": "",
       "remark": ""
      },
      "start": 0,
      "hours": 800
     },
     {
      "index": 9,
      "entry": {
       "source": "worked",
       "date": "2026-08-09",
       "week_ending": "2026-08-14",
       "hours": 800,
       "job": "B",
       "remark": ""
      },
      "start": 0,
      "hours": 800
     }
    ],
    "decisions": [
     {
      "parts": [
       {
        "index": 0,
        "entry": {
         "source": {
          "logged": "wiring"
         },
         "date": "2026-07-06",
         "week_ending": "2026-07-10",
         "hours": 800,
         "job": "",
         "remark": ""
        },
        "start": 0,
        "hours": 800
       },
       {
        "index": 1,
        "entry": {
         "source": "worked",
         "date": "2026-07-10",
         "week_ending": "2026-07-10",
         "hours": 800,
         "job": "A",
         "remark": ""
        },
        "start": 0,
        "hours": 800
       }
      ],
      "verdict": {
       "ruling": "paired",
       "adjusted": "other",
       "note": ""
      }
     },
     {
      "parts": [
       {
        "index": 2,
        "entry": {
         "source": {
          "logged": "wiring"
         },
         "date": "2026-07-13",
         "week_ending": "2026-07-17",
         "hours": 800,
         "job": "",
         "remark": ""
        },
        "start": 0,
        "hours": 800
       },
       {
        "index": 3,
        "entry": {
         "source": "worked",
         "date": "2026-07-17",
         "week_ending": "2026-07-17",
         "hours": 800,
         "job": "A",
         "remark": ""
        },
        "start": 0,
        "hours": 800
       }
      ],
      "verdict": {
       "ruling": "paired",
       "adjusted": "other",
       "note": ""
      }
     },
     {
      "parts": [
       {
        "index": 4,
        "entry": {
         "source": {
          "logged": "wiring"
         },
         "date": "2026-07-20",
         "week_ending": "2026-07-24",
         "hours": 800,
         "job": "",
         "remark": ""
        },
        "start": 0,
        "hours": 800
       },
       {
        "index": 5,
        "entry": {
         "source": "worked",
         "date": "2026-07-24",
         "week_ending": "2026-07-24",
         "hours": 800,
         "job": "A",
         "remark": ""
        },
        "start": 0,
        "hours": 800
       }
      ],
      "verdict": {
       "ruling": "paired",
       "adjusted": "other",
       "note": ""
      }
     },
     {
      "parts": [
       {
        "index": 7,
        "entry": {
         "source": "worked",
         "date": "2026-08-02",
         "week_ending": "2026-08-07",
         "hours": 800,
         "job": "B",
         "remark": ""
        },
        "start": 0,
        "hours": 800
       },
       {
        "index": 8,
        "entry": {
         "source": {
          "logged": "wiring"
         },
         "date": "2026-08-03",
         "week_ending": "2026-08-07",
         "hours": 800,
         "job": "",
         "remark": ""
        },
        "start": 0,
        "hours": 800
       }
      ],
      "verdict": {
       "ruling": "paired",
       "adjusted": "other",
       "note": ""
      }
     }
    ]
   },
   "closed": {
    "logbook": 0,
    "timesheets": 0
   }
  },
  "grants": []
 }
}
