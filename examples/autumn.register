# The autumn term. Marks are in roster order: P for present, A for absent.
2026-09-01 | join | Ann Lee | soprano
2026-09-01 | join | Bea Ortiz | alto
2026-09-01 | join | Carl Meyer | tenor
2026-09-01 | join | Dev Rao | bass
2026-09-01 | join | Eve Novak | soprano
2026-09-07 | rehearsal | all | Ave verum; Gloria | PPPPA
2026-09-14 | rehearsal | all | Ave verum | PAPPP
2026-09-21 | rehearsal | tenor, bass | Gloria | AAAPP
2026-09-25 | rename | Ann Lee | Ann Park
2026-09-25 | move | Ann Park | alto
2026-09-28 | rehearsal | all | Ave verum; Gloria | PPAP
2026-10-01 | leave | Carl Meyer
2026-10-01 | join | Finn Berg | tenor
2026-10-05 | rehearsal | all | Ave verum; Gloria | PAPPP
2026-10-12 | rehearsal | all | Ave verum | PPPPA
