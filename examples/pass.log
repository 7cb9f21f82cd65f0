2027-01-05T06:00:00Z Alpha 2.5 km
2027-01-05T06:00:00Z Bravo 2.0 km
2027-01-05T06:00:00Z Charlie 1.6 km
2027-01-05T06:00:00Z Delta 1.2 km
2027-01-05T06:00:00Z Echo 0.8 km
2027-01-05T06:00:00Z Foxtrot 0.4 km
2027-01-05T06:00:00Z Golf 0.0 km
2027-01-05T06:03:20Z Foxtrot 1.9 km
2027-01-05T06:03:30Z Alpha 4.2 km
2027-01-05T06:03:30Z Charlie 3.3 km
2027-01-05T06:04:30Z Bravo 4.3 km
2027-01-05T06:04:40Z Delta 3.5 km
2027-01-05T06:04:40Z Golf 2.1 km
2027-01-05T06:05:20Z Echo 3.3 km
2027-01-05T06:07:30Z Alpha 6.2 km
2027-01-05T06:07:30Z Foxtrot 4.0 km
2027-01-05T06:08:10Z Bravo 6.1 km
2027-01-05T06:08:10Z Golf 3.8 km
2027-01-05T06:08:50Z Charlie 6.0 km
2027-01-05T06:09:20Z Echo 5.3 km
2027-01-05T06:10:10Z Delta 6.2 km
2027-01-05T06:12:30Z Alpha 8.7 km
2027-01-05T06:13:00Z Foxtrot 6.7 km
2027-01-05T06:13:20Z Bravo 8.6 km
2027-01-05T06:13:30Z Echo 7.4 km
2027-01-05T06:13:40Z Golf 6.6 km
2027-01-05T06:14:20Z Charlie 8.7 km
2027-01-05T06:15:40Z Delta 8.9 km
2027-01-05T06:17:00Z Golf 8.2 km
2027-01-05T06:17:30Z Echo 9.4 km
2027-01-05T06:17:40Z Foxtrot 9.0 km
2027-01-05T06:18:00Z Alpha 11.5 km
2027-01-05T06:18:20Z Charlie 10.7 km
2027-01-05T06:18:50Z Bravo 11.5 km
2027-01-05T06:19:20Z Delta 10.8 km
# Echo overheats, and holds up the two behind it.
2027-01-05T06:20:50Z Golf 10.0 km
2027-01-05T06:21:30Z Echo 11.1 km
2027-01-05T06:21:40Z Foxtrot 10.7 km
2027-01-05T06:22:10Z Bravo 13.1 km
2027-01-05T06:22:50Z Delta 12.5 km
2027-01-05T06:23:30Z Alpha 14.2 km
2027-01-05T06:23:40Z Charlie 13.4 km
2027-01-05T06:24:40Z Golf 11.1 km
2027-01-05T06:25:00Z Echo 12.1 km
2027-01-05T06:26:00Z Bravo 15.0 km
2027-01-05T06:26:00Z Foxtrot 11.9 km
2027-01-05T06:27:50Z Delta 15.0 km
2027-01-05T06:28:10Z Charlie 15.6 km
2027-01-05T06:28:30Z Alpha 16.7 km
2027-01-05T06:28:40Z Golf 12.2 km
2027-01-05T06:29:10Z Echo 13.2 km
2027-01-05T06:29:50Z Bravo 16.9 km
2027-01-05T06:30:00Z Foxtrot 13.0 km
2027-01-05T06:33:00Z Charlie 18.0 km
2027-01-05T06:33:00Z Echo 14.3 km
2027-01-05T06:33:10Z Delta 17.6 km
2027-01-05T06:33:20Z Alpha 19.1 km
2027-01-05T06:33:20Z Bravo 18.6 km
2027-01-05T06:34:00Z Foxtrot 14.2 km
2027-01-05T06:34:10Z Golf 13.8 km
2027-01-05T06:36:20Z Echo 15.3 km
2027-01-05T06:37:10Z Charlie 20.2 km
2027-01-05T06:37:20Z Alpha 21.2 km
2027-01-05T06:37:20Z Delta 19.8 km
2027-01-05T06:37:30Z Bravo 20.8 km
2027-01-05T06:37:40Z Foxtrot 15.2 km
2027-01-05T06:39:30Z Golf 15.2 km
2027-01-05T06:40:20Z Echo 16.3 km
2027-01-05T06:40:50Z Charlie 22.1 km
2027-01-05T06:41:20Z Alpha 23.3 km
2027-01-05T06:41:20Z Foxtrot 16.2 km
2027-01-05T06:41:40Z Delta 22.1 km
2027-01-05T06:42:20Z Bravo 23.3 km
2027-01-05T06:43:40Z Golf 16.4 km
2027-01-05T06:44:00Z hold at 30 km
2027-01-05T06:44:40Z Charlie 24.1 km
2027-01-05T06:44:50Z Echo 17.7 km
2027-01-05T06:45:10Z Delta 23.9 km
2027-01-05T06:45:10Z Foxtrot 17.3 km
2027-01-05T06:45:40Z Alpha 25.5 km
2027-01-05T06:45:40Z Bravo 25.0 km
2027-01-05T06:47:00Z Golf 17.4 km
2027-01-05T06:48:00Z Charlie 25.7 km
2027-01-05T06:48:40Z Delta 25.6 km
2027-01-05T06:49:40Z Bravo 27.0 km
2027-01-05T06:50:00Z Echo 19.1 km
2027-01-05T06:50:20Z Alpha 27.8 km
2027-01-05T06:50:40Z Foxtrot 18.9 km
# Golf's radio fails for a while.
2027-01-05T06:52:20Z Charlie 27.9 km
2027-01-05T06:53:30Z Bravo 29.0 km
2027-01-05T06:53:40Z Delta 28.1 km
2027-01-05T06:53:50Z Echo 20.2 km
2027-01-05T06:54:10Z Alpha 29.8 km
2027-01-05T06:55:10Z Foxtrot 20.1 km
2027-01-05T06:56:10Z Charlie 29.9 km
2027-01-05T06:56:50Z Bravo 30.0 km
2027-01-05T06:57:40Z Delta 29.9 km
2027-01-05T06:57:50Z Echo 21.3 km
2027-01-05T06:58:00Z Alpha 30.0 km
2027-01-05T06:58:40Z Foxtrot 21.1 km
2027-01-05T07:00:30Z Charlie 30.0 km
2027-01-05T07:01:50Z Bravo 30.0 km
2027-01-05T07:02:40Z Delta 29.9 km
2027-01-05T07:03:20Z Alpha 30.0 km
2027-01-05T07:03:20Z Echo 22.9 km
2027-01-05T07:03:50Z Foxtrot 22.6 km
2027-01-05T07:04:40Z Charlie 30.0 km
2027-01-05T07:06:50Z Bravo 30.0 km
2027-01-05T07:07:10Z Delta 29.9 km
2027-01-05T07:08:00Z Foxtrot 23.9 km
2027-01-05T07:08:20Z Echo 24.4 km
2027-01-05T07:08:40Z Alpha 30.0 km
2027-01-05T07:09:00Z Charlie 30.0 km
2027-01-05T07:10:50Z Bravo 30.0 km
2027-01-05T07:12:00Z Alpha 30.0 km
2027-01-05T07:12:10Z Delta 29.9 km
2027-01-05T07:12:10Z Echo 25.5 km
2027-01-05T07:13:00Z Foxtrot 25.2 km
2027-01-05T07:13:20Z Charlie 30.0 km
2027-01-05T07:14:50Z Golf 25.3 km
2027-01-05T07:15:20Z Bravo 30.0 km
2027-01-05T07:16:30Z Delta 29.9 km
2027-01-05T07:16:30Z Echo 26.6 km
2027-01-05T07:16:50Z Foxtrot 26.3 km
2027-01-05T07:17:10Z Alpha 30.0 km
2027-01-05T07:18:10Z Golf 26.2 km
2027-01-05T07:18:40Z Charlie 30.0 km
2027-01-05T07:19:10Z Bravo 30.0 km
2027-01-05T07:19:50Z Echo 27.6 km
2027-01-05T07:20:40Z Foxtrot 27.3 km
2027-01-05T07:20:50Z Alpha 30.0 km
2027-01-05T07:21:10Z Delta 29.9 km
2027-01-05T07:23:10Z Golf 27.6 km
2027-01-05T07:23:20Z Bravo 30.0 km
2027-01-05T07:23:30Z Charlie 30.0 km
2027-01-05T07:25:10Z Foxtrot 28.5 km
2027-01-05T07:25:20Z Echo 29.0 km
2027-01-05T07:25:30Z Alpha 30.0 km
2027-01-05T07:26:40Z Delta 29.9 km
2027-01-05T07:27:10Z Golf 28.6 km
2027-01-05T07:28:10Z Bravo 30.0 km
2027-01-05T07:28:40Z Foxtrot 29.6 km
2027-01-05T07:28:50Z Charlie 30.0 km
2027-01-05T07:30:00Z Alpha 30.0 km
2027-01-05T07:30:00Z Echo 29.9 km
2027-01-05T07:31:00Z Delta 29.9 km
2027-01-05T07:31:00Z Golf 29.9 km
2027-01-05T07:32:40Z Foxtrot 29.9 km
2027-01-05T07:33:10Z Charlie 30.0 km
2027-01-05T07:33:30Z Bravo 30.0 km
2027-01-05T07:34:30Z Alpha 30.0 km
2027-01-05T07:35:20Z Delta 29.9 km
2027-01-05T07:35:20Z Echo 29.9 km
2027-01-05T07:35:20Z Golf 29.9 km
2027-01-05T07:37:10Z hold lifted
2027-01-05T07:38:10Z Foxtrot 29.9 km
2027-01-05T07:38:20Z Charlie 30.0 km
2027-01-05T07:38:50Z Bravo 30.4 km
2027-01-05T07:39:00Z Alpha 31.0 km
2027-01-05T07:39:00Z Delta 29.9 km
2027-01-05T07:39:30Z Echo 29.9 km
2027-01-05T07:40:50Z Golf 29.9 km
2027-01-05T07:41:50Z Foxtrot 30.1 km
2027-01-05T07:42:00Z Charlie 31.6 km
2027-01-05T07:42:40Z Alpha 32.9 km
2027-01-05T07:43:10Z Delta 31.7 km
2027-01-05T07:44:00Z Bravo 33.1 km
2027-01-05T07:44:00Z Echo 31.6 km
2027-01-05T07:44:20Z Golf 30.9 km
2027-01-05T07:46:20Z Foxtrot 32.4 km
2027-01-05T07:47:20Z Charlie 34.3 km
2027-01-05T07:47:50Z Alpha 35.6 km
2027-01-05T07:47:50Z Golf 32.6 km
2027-01-05T07:48:00Z Delta 34.1 km
2027-01-05T07:48:30Z Bravo 35.4 km
2027-01-05T07:48:40Z Echo 34.0 km
2027-01-05T07:49:40Z Foxtrot 34.1 km
2027-01-05T07:52:00Z Alpha 37.9 km
2027-01-05T07:52:10Z Charlie 36.9 km
2027-01-05T07:52:30Z Delta 36.5 km
2027-01-05T07:52:30Z Golf 35.1 km
2027-01-05T07:53:30Z Echo 36.5 km
2027-01-05T07:53:40Z Foxtrot 36.1 km
2027-01-05T07:53:50Z Bravo 38.3 km
2027-01-05T07:56:10Z Delta 38.5 km
2027-01-05T07:56:20Z Charlie 39.1 km
2027-01-05T07:56:50Z Golf 37.4 km
2027-01-05T07:57:00Z Alpha 40.6 km
2027-01-05T07:57:00Z Echo 38.3 km
2027-01-05T07:57:30Z Bravo 40.3 km
# Golf breaks an axle. Once it's removed, the rest will fit at the Mill.
2027-01-05T07:58:30Z Foxtrot 38.7 km
2027-01-05T07:59:40Z Delta 40.3 km
2027-01-05T07:59:50Z Charlie 40.9 km
2027-01-05T08:00:40Z Echo 40.2 km
2027-01-05T08:01:10Z Golf 38.0 km
2027-01-05T08:01:40Z Bravo 42.5 km
2027-01-05T08:02:00Z Alpha 43.1 km
2027-01-05T08:03:30Z Foxtrot 41.2 km
2027-01-05T08:03:50Z Delta 42.6 km
2027-01-05T08:04:00Z Charlie 43.1 km
2027-01-05T08:04:40Z Golf 38.0 km
2027-01-05T08:05:20Z Bravo 44.3 km
2027-01-05T08:05:40Z Alpha 45.0 km
2027-01-05T08:06:10Z Echo 43.2 km
2027-01-05T08:08:20Z Delta 44.9 km
2027-01-05T08:08:20Z Foxtrot 43.7 km
2027-01-05T08:09:00Z Charlie 45.7 km
2027-01-05T08:09:10Z Bravo 46.3 km
2027-01-05T08:09:30Z Golf 38.0 km
2027-01-05T08:10:30Z Alpha 47.6 km
2027-01-05T08:11:30Z Echo 46.0 km
2027-01-05T08:12:20Z Golf removed
2027-01-05T08:13:00Z Charlie 47.9 km
2027-01-05T08:13:20Z Foxtrot 46.3 km
2027-01-05T08:13:50Z Delta 47.9 km
2027-01-05T08:14:40Z Bravo 49.2 km
2027-01-05T08:15:30Z Alpha 50.2 km
2027-01-05T08:16:10Z Echo 48.4 km
2027-01-05T08:17:30Z Charlie 50.2 km
2027-01-05T08:18:10Z Delta 50.1 km
2027-01-05T08:18:40Z Foxtrot 49.2 km
2027-01-05T08:19:20Z Bravo 51.6 km
2027-01-05T08:20:10Z Alpha 52.8 km
2027-01-05T08:21:00Z Echo 50.9 km
2027-01-05T08:22:20Z Delta 52.3 km
2027-01-05T08:23:00Z Charlie 53.1 km
2027-01-05T08:23:00Z Foxtrot 51.5 km
2027-01-05T08:23:40Z Alpha 54.4 km
2027-01-05T08:24:10Z Bravo 54.2 km
2027-01-05T08:26:20Z Delta 54.4 km
2027-01-05T08:26:20Z Echo 53.8 km
2027-01-05T08:26:50Z Foxtrot 53.4 km
2027-01-05T08:27:30Z Charlie 55.5 km
2027-01-05T08:28:10Z Alpha 56.8 km
2027-01-05T08:29:00Z Bravo 56.7 km
2027-01-05T08:31:10Z Echo 56.4 km
2027-01-05T08:31:20Z Delta 56.9 km
2027-01-05T08:31:30Z Foxtrot 55.8 km
2027-01-05T08:32:20Z Bravo 58.4 km
2027-01-05T08:32:40Z Charlie 58.1 km
2027-01-05T08:32:50Z Alpha 59.2 km
2027-01-05T08:35:20Z Delta 59.0 km
2027-01-05T08:36:10Z Echo 58.9 km
2027-01-05T08:36:20Z Charlie 59.9 km
2027-01-05T08:36:20Z Foxtrot 58.3 km
2027-01-05T08:37:20Z Bravo 61.0 km
2027-01-05T08:38:00Z Alpha 61.8 km
2027-01-05T08:39:50Z Echo 60.7 km
2027-01-05T08:40:00Z Delta 61.3 km
2027-01-05T08:40:40Z Foxtrot 60.5 km
2027-01-05T08:41:00Z Bravo 62.9 km
2027-01-05T08:41:00Z Charlie 62.3 km
2027-01-05T08:43:30Z Alpha 64.0 km
2027-01-05T08:43:50Z Echo 62.8 km
2027-01-05T08:44:00Z Delta 63.4 km
2027-01-05T08:44:40Z Charlie 64.0 km
2027-01-05T08:45:00Z Foxtrot 62.9 km
2027-01-05T08:45:10Z Bravo 64.0 km
2027-01-05T08:46:50Z Alpha 64.0 km
2027-01-05T08:47:20Z Delta 63.9 km
2027-01-05T08:48:10Z Echo 63.9 km
2027-01-05T08:48:40Z Charlie 64.0 km
2027-01-05T08:49:00Z Bravo 64.0 km
2027-01-05T08:50:10Z Alpha 64.0 km
2027-01-05T08:50:30Z Foxtrot 63.9 km
2027-01-05T08:51:50Z Delta 63.9 km
