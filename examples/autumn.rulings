# The director's rulings for the autumn term.
2026-09-10 | excuse | Dev Rao | 2026-09-01 | 2026-09-10
2026-10-06 | makeup | Bea Ortiz | Gloria
2026-10-06 | makeup | Ann Park | Gloria
2026-10-13 | allow | Finn Berg | Gloria
2026-10-13 | limits | Ave verum | 3 | 50
