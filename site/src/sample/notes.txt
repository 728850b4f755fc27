# An invented notebook, to try things on.

observer ADA
clock Europe/London
dates evening

star Chi Cyg
edition 2021
2023-02-17 03:35 V = G
2023-03-06 03:50 E 3 V 2 F
2023-03-17 03:35 D 2 V 1 E
2023-04-05 03:45 C 1 V 3 D  # haze
2023-04-17 02:10 B 4 V 1 C
2023-05-03 21:30 B-1
2023-05-20 02:25 A 3 V 2 B  # windy
2023-05-30 23:35 A 1 V 2 B  # moon
2023-06-18 21:30 B-2
2023-07-06 00:50 B 2 V 2 C
2023-07-19 23:15 C-1  # low
           23:19 B 2 V 1 C
2023-07-31 23:50 V = C
2023-08-15 22:35 C 2 V 1 D
2023-08-24 22:35 D 2 V 3 E  # haze
2023-09-05 21:50 E 2 V 3 F
           21:54 E 1 V 4 F
2023-09-17 19:30 C 3 V 2 D  # hurried
2023-10-05 22:00 F 4 V 1 G
           22:04 F 3 V 1 G
2023-10-16 23:25 G 1 V 4 H
2023-10-26 20:00 G 2 V 1 H
2023-11-15 21:35 H 2 V 3 J
2023-11-25 20:10 J-1
2023-12-07 23:25 J 1 V 4 K
2023-12-21 22:15 J 2 V 3 K
2024-01-06 21:15 J 2 V 3 K
2024-01-22 00:20 J 2 V 3 K  # moon
2024-02-07 04:05 J 1 V 2 K
           04:09 J 2 V 3 K
2024-02-21 02:20 H 4 V 1 J
2024-03-10 03:45 V = H
2024-03-20 03:50 G 4 V 1 H
2024-04-09 03:20 F 3 V 2 G
2024-04-26 02:55 E 1 V 3 F
2024-05-14 01:00 D-1
2024-05-25 01:05 C 2 V 3 D
2024-06-06 23:10 B 4 V 1 C
2024-06-18 02:10 B 3 V 2 C
2024-06-27 01:15 B 1 V 2 C
2024-07-07 23:50 V = B
2024-07-27 01:55 B 2 V 3 C
2024-08-09 02:05 B 3 V 2 C
2024-08-27 21:35 C+1  # very clear
2024-09-08 23:35 C 2 V 1 D
2024-09-27 20:30 D 2 V 2 E
2024-10-06 23:30 D 3 V 1 E
2024-10-23 22:10 E 4 V 1 F
2024-11-12 00:15 F 4 V 1 G
           00:18 F 4 V 1 G
2024-11-30 22:55 G 3 V 2 H
2024-12-19 00:25 H+1
2025-01-01 22:20 H 4 V 1 J
2025-01-11 19:40 H 4 V 1 J
2025-01-27 00:20 J 1 V 2 K
2025-02-10 04:15 J 2 V 2 K
2025-02-26 04:40 J 2 V 3 K
2025-03-15 02:35 J 1 V 4 K
2025-03-30 04:25 J+1
2025-04-11 03:35 H 2 V 1 J  # moon
2025-04-28 03:10 G 1 V 2 H  # windy
2025-05-14 23:40 F 3 V 2 G
2025-05-28 23:45 V = F
2025-06-15 21:35 V = D
           21:41 D 1 V 3 E
2025-06-29 22:45 C 1 V 4 D
2025-07-09 02:00 B 2 V 2 C  # low
2025-07-26 00:45 A 3 V 1 B
2025-08-12 00:45 A 2 V 3 B
2025-08-24 22:35 A 2 V 2 B
2025-09-04 23:20 A 3 V 2 B
2025-09-24 20:10 V = B
2025-10-12 23:05 B 2 V 3 C
           23:09 B 4 V 1 C

star R CrB
2023-02-11 02:15 A 3 V 2 B
2023-03-11 04:20 A 1 V 3 B
2023-04-06 03:55 A 2 V 3 B
2023-05-11 22:35 A 3 V 2 B
2023-06-07 23:40 A 1 V 4 B
2023-06-29 23:10 A 2 V 1 B
2023-07-27 00:10 A 2 V 3 B
2023-08-23 01:50 A 2 V 3 B
           01:58 A 2 V 3 B
2023-09-19 19:50 A 3 V 2 B  # very clear
2023-10-12 20:40 A 2 V 3 B
2023-11-20 19:50 A 4 V 1 B
2023-12-15 23:30 A 1 V 2 B
2024-01-18 22:10 A 2 V 1 B  # very clear
2024-02-17 04:30 A 2 V 3 B
2024-03-12 03:45 B 2 V 1 C
2024-04-08 03:25 E 1 V 4 F
2024-05-12 00:40 F 2 V 3 G
2024-06-11 00:25 F 1 V 4 G
           00:33 F+1
2024-07-15 21:45 E 1 V 2 F
2024-08-13 23:45 D 3 V 2 E  # moon
2024-09-18 20:15 D 1 V 4 E
2024-10-24 20:05 C 1 V 3 D
2024-11-18 21:25 B 3 V 2 C
2024-12-26 23:50 B 1 V 3 C
2025-01-20 22:10 B 2 V 3 C
2025-03-01 03:40 A 3 V 1 B
2025-03-30 03:50 A 2 V 1 B
2025-05-04 21:35 A 2 V 3 B
           21:41 A 2 V 1 B
2025-06-06 22:35 A 4 V 1 B
2025-06-30 01:45 A 3 V 2 B
2025-07-30 23:30 A 3 V 1 B
2025-08-26 23:45 A 2 V 3 B
2025-09-30 22:30 A 2 V 3 B

observer KEN
clock Asia/Tokyo
dates evening

star Chi Cyg
edition 1987
2023 Feb 11 26:40 <H
2023 Mar 27 27:00 D4V1E
2023 Apr 17 27:05 C4V1D
2023 May 09 23:05 B4V1C
2023 May 30 26:15 B3V2C
            26:21 B3V2C
2023 Jun 17 22:15 B3V1C
            22:19 B3V2C
2023 Jul 05 22:20 V = C
            22:23 C+1
2023 Jul 19 25:25 D-2
2023 Aug 08 23:45 D2V2E
2023 Aug 26 23:15 E2V3F
2023 Sep 12 22:05 F2V3G
2023 Sep 22 21:40 G+1
2023 Oct 09 22:20 G2V1H
2023 Oct 25 24:25 <H
2023 Nov 26 23:05 <H
2023 Dec 28 21:45 <H
edition 2021
2024 Feb 08 26:55 <G
2024 Mar 03 26:15 <G
2024 Mar 24 26:35 <G
2024 Apr 19 28:00 E4V1F
            28:06 V = F
2024 May 07 24:00 D3V2E
2024 May 29 21:55 C1V4D  # haze
2024 Jun 20 25:45 B2V3C
2024 Jul 03 26:15 B1V2C
2024 Jul 16 25:15 V = B
            25:19 B2V3C
2024 Aug 04 22:55 B3V2C
2024 Aug 16 25:50 C-1
            25:53 D+2
2024 Sep 04 22:20 C3V2D
2024 Sep 24 19:55 D1V2E
2024 Oct 08 21:10 E-1
2024 Oct 28 23:15 F1V3G
            23:18 F1V4G
2024 Nov 07 24:05 F2V2G
2024 Nov 17 24:00 G+1
2024 Dec 03 24:25 <G
2025 Jan 08 23:00 <G
2025 Feb 03 28:05 <G
2025 Mar 17 27:00 <G
2025 Apr 08 26:30 <G
2025 May 10 21:40 G-1
2025 May 20 22:20 F1V2G
2025 Jun 01 24:55 E2V2F
2025 Jun 17 24:45 D+1
2025 Jul 06 24:15 C-1
2025 Jul 26 23:50 B-1
2025 Aug 14 25:15 A2V2B
2025 Aug 29 24:45 A2V2B
2025 Sep 08 22:50 A2V2B
2025 Sep 27 21:40 V = B

star R CrB
2023 Feb 12 28:30 A2V3B
2023 Mar 12 28:35 A2V3B
2023 Apr 01 27:55 A2V3B
2023 Apr 26 27:35 A2V3B
            27:43 A1V3B
2023 Jun 05 25:45 A2V3B
2023 Jun 28 24:30 A2V3B  # moon
            24:34 A2V3B
2023 Aug 02 24:40 A1V2B
2023 Sep 09 23:30 A2V3B
2023 Oct 02 22:30 A2V1B
2023 Nov 04 21:40 A2V1B
2023 Dec 13 21:10 A2V3B
2024 Jan 16 20:45 A1V2B
2024 Feb 12 26:55 A3V2B
2024 Mar 14 27:35 B3V1C
2024 Apr 05 27:30 E1V3F
            27:36 D2V1E  # haze
2024 Apr 27 28:30 <E
2024 Jun 30 22:15 <E
2024 Sep 06 24:15 D1V4E
2024 Oct 11 24:10 C1V2D  # windy
            24:14 C3V2D
2024 Nov 07 20:30 C1V2D
2024 Dec 05 24:05 B3V2C
2025 Jan 08 21:40 B1V4C
            21:44 B1V3C
2025 Feb 06 26:50 A2V1B
2025 Mar 03 26:45 V = B
            26:48 A2V1B
2025 Mar 24 27:45 A3V2B
2025 May 01 21:55 A3V1B
2025 May 21 22:25 A3V1B
2025 Jun 28 23:30 A2V1B
            23:38 A2V3B
2025 Aug 03 23:00 A1V4B
2025 Aug 28 22:05 A3V2B
2025 Sep 25 23:40 A2V3B

observer LUZ
clock UT
dates calendar

star Chi Cyg
edition 2021
2023-02-18 09:15 F 3 V 1 G
2023-03-14 09:35 V = E
2023-04-05 11:25 C 2 V 1 D
           11:28 C 3 V 2 D
2023-04-16 10:00 B 4 V 1 C
2023-05-04 04:55 B-1
2023-05-25 08:55 A 2 V 3 B
2023-06-12 06:25 A 2 V 1 B
           06:33 A 3 V 2 B
2023-06-23 04:30 B-1
           04:33 B 1 V 4 C
2023-07-14 08:15 B 2 V 2 C
2023-07-28 06:40 C-1  # low
           06:43 C+1
2023-08-17 08:10 D-1
2023-09-03 07:25 V = E
2023-09-26 05:25 F 1 V 3 G
2023-10-14 06:30 V = G
2023-10-31 02:50 H-1
2023-11-20 02:35 H 2 V 3 J
2023-12-06 02:45 V = J
2023-12-20 06:20 <J
2024-01-25 02:55 <J
2024-03-11 10:30 H 1 V 4 J
2024-03-30 09:30 G+1
2024-04-18 09:30 F-1
2024-05-02 08:55 V = E
2024-05-19 07:15 C 4 V 1 D
2024-06-12 04:35 B 4 V 1 C
2024-06-24 09:20 B 2 V 3 C
2024-07-15 05:50 <E  # cloud about
2024-07-26 07:05 B 1 V 4 C
2024-08-12 05:30 B 4 V 1 C
2024-08-26 07:15 C 1 V 4 D
2024-09-17 07:00 D-1
2024-09-29 04:25 D 4 V 1 E
           04:31 D 1 V 4 E
2024-10-11 02:35 E 1 V 4 F
2024-10-24 05:55 E 4 V 1 F
2024-11-09 02:35 F 1 V 2 G
2024-11-21 03:55 V = G
2024-12-08 02:40 G 4 V 1 H
2024-12-19 03:15 V = H
           03:23 H 1 V 3 J  # windy
2025-01-06 07:00 J-1
           07:03 H 4 V 1 J
2025-01-28 03:35 J+1
2025-02-10 10:45 <J
2025-03-12 11:05 <J
2025-04-09 10:00 H 3 V 1 J
2025-05-01 09:25 G 2 V 3 H  # windy
2025-05-25 06:40 F+1
2025-06-15 05:50 D 1 V 4 E
2025-07-09 08:30 B 3 V 1 C
2025-07-22 07:45 B 1 V 4 C
2025-08-11 08:00 A 1 V 2 B
2025-08-26 06:40 A 3 V 2 B
2025-09-16 03:10 B-2
2025-10-08 05:20 B 1 V 2 C

star R CrB
2023-02-18 10:05 A 3 V 2 B
2023-03-27 09:40 A 3 V 2 B
2023-04-17 11:35 A 4 V 1 B
           11:39 A 2 V 3 B
2023-05-17 05:55 A 2 V 2 B
2023-06-08 04:50 A 1 V 2 B
2023-06-26 05:25 A 2 V 2 B
2023-07-27 06:20 A 2 V 3 B
2023-09-02 06:00 A 2 V 2 B
2023-10-04 05:30 A 1 V 2 B
           05:33 A 2 V 1 B
2023-10-31 02:50 A 2 V 3 B  # very clear
2023-11-18 06:35 A 2 V 3 B
2023-12-21 04:35 A 3 V 2 B  # haze
2024-01-15 04:10 A 2 V 3 B
2024-02-16 09:55 A 3 V 2 B
           09:59 A 2 V 3 B
2024-03-09 09:55 V = B
           09:58 B 1 V 4 C
2024-03-28 09:25 D 1 V 4 E  # haze
2024-04-25 11:10 F+1
2024-05-18 08:50 F 2 V 3 G
           08:53 F 1 V 3 G
2024-06-25 08:00 V = F
2024-08-01 06:20 E 1 V 4 F
2024-09-02 04:45 D 1 V 4 E
2024-10-02 05:40 C 2 V 1 D
2024-11-07 02:40 C+1
           02:46 V = C
2024-12-10 05:25 B 4 V 1 C
           05:29 C-1
2024-12-31 05:10 B 1 V 4 C
2025-01-19 06:15 B+1
2025-02-12 09:50 V = B
           09:58 A 3 V 2 B
2025-03-19 09:20 A 3 V 1 B
2025-04-07 10:05 A 3 V 2 B  # windy
           10:13 A 2 V 2 B
2025-04-27 10:50 A 3 V 1 B
2025-05-25 08:10 A 4 V 1 B
2025-06-18 08:10 A 2 V 2 B  # very clear
2025-07-09 05:50 A 4 V 1 B
2025-07-27 04:50 A 3 V 2 B
2025-08-16 07:50 A 1 V 4 B
2025-09-07 05:10 A 3 V 2 B
2025-09-28 04:00 A 1 V 2 B
