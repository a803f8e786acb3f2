{
  "calendars": { "semester": 1, "quarter": "2/3" },
  "accepted_grades": ["A", "A-", "B+", "B", "B-", "C+", "C", "P"],
  "repeats": "best_grade",
  "may_split": true,
  "max_waiver": "1/3",
  "requirements": [
    { "name": "Humanities", "credits": 3 },
    { "name": "Writing", "credits": 3 },
    { "name": "Calculus", "credits": 10, "max_waiver": 0 },
    { "name": "Lab science", "credits": 9 },
    { "name": "Arts", "credits": 3 }
  ],
  "equivalents": [
    { "college": "Cascade", "course": "ENGL 111", "toward": ["Humanities", "Writing"] },
    {
      "college": "Cascade", "course": "PHIL 101", "toward": ["Humanities"],
      "same_as": [{ "college": "Lakeside", "course": "PHI 100" }]
    },
    { "college": "Cascade", "course": "MATH 151", "toward": ["Calculus"] },
    { "college": "Cascade", "course": "MATH 152", "toward": ["Calculus"] },
    { "college": "Cascade", "course": "MATH 153", "toward": ["Calculus"] },
    { "college": "Cascade", "course": "CHEM 161", "toward": ["Lab science"] },
    { "college": "Cascade", "course": "CHEM 162", "toward": ["Lab science"] },
    { "college": "Cascade", "course": "CHEM 163", "toward": ["Lab science"] },
    { "college": "Cascade", "course": "MUSC 140", "toward": ["Arts"] },
    { "college": "Lakeside", "course": "PED 100", "toward": [], "times": 2 }
  ]
}
