year,kind,name,start,end
2022/23,term,Autumn,2022-09-26,2022-12-09
2022/23,term,Spring,2023-01-16,2023-03-24
2022/23,term,Summer,2023-04-24,2023-05-19
2022/23,exam,Finals,2023-05-22,2023-06-09
2022/23,application,Admissions deadline,2023-01-25,
2022/23,application,Results day,2023-08-17,
2022/23,holiday,Closure,2022-12-24,2023-01-01
2022/23,holiday,May Day,2023-05-01,
2023/24,term,Autumn,2023-10-02,2023-12-15
2023/24,term,Spring,2024-01-08,2024-03-15
2023/24,term,Summer,2024-04-15,2024-05-10
2023/24,exam,Finals,2024-05-13,2024-05-31
2023/24,application,Admissions deadline,2024-01-31,
2023/24,application,Results day,2024-08-15,
2023/24,holiday,Closure,2023-12-24,2024-01-01
2023/24,holiday,May Day,2024-05-06,
2024/25,term,Autumn,2024-09-30,2024-12-13
2024/25,term,Spring,2025-01-20,2025-03-28
2024/25,term,Summer,2025-04-28,2025-05-23
2024/25,exam,Finals,2025-05-26,2025-06-13
2024/25,application,Admissions deadline,2025-01-29,
2024/25,application,Results day,2025-08-14,
2024/25,holiday,Closure,2024-12-24,2025-01-01
2024/25,holiday,May Day,2025-05-05,
2025/26,term,Autumn,2025-09-22,2025-12-05
2025/26,term,Spring,2026-01-05,2026-03-13
2025/26,term,Summer,2026-04-13,2026-05-08
2025/26,exam,Finals,2026-05-11,2026-05-29
2025/26,application,Admissions deadline,2026-01-14,
2025/26,holiday,Closure,2025-12-24,2026-01-01
2025/26,holiday,May Day,2026-05-04,
2026/27,term,Autumn,2026-09-28,2026-12-11
,broken,Cookie banner hid the tag,2024-10-21,2024-11-12
