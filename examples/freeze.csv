time,session,transaction,event,resource,kind
2027-01-07 14:00:00.000,4101,88201,request,orders,RowExclusive
2027-01-07 14:00:00.000,4101,88201,grant,orders,RowExclusive
2027-01-07 14:00:03.072,4101,88201,commit,,
2027-01-07 14:00:12.086,4114,88202,request,products,RowExclusive
2027-01-07 14:00:12.086,4114,88202,grant,products,RowExclusive
2027-01-07 14:00:12.700,4105,88203,request,stock:17,Exclusive
2027-01-07 14:00:12.700,4105,88203,grant,stock:17,Exclusive
2027-01-07 14:00:15.534,4111,88204,request,orders,AccessShare
2027-01-07 14:00:15.534,4111,88204,grant,orders,AccessShare
2027-01-07 14:00:15.700,4105,88203,commit,,
2027-01-07 14:00:16.523,4102,88205,request,products,RowExclusive
2027-01-07 14:00:16.523,4102,88205,grant,products,RowExclusive
2027-01-07 14:00:18.088,4114,88202,commit,,
2027-01-07 14:00:18.956,4102,88205,commit,,
2027-01-07 14:00:19.084,4111,88204,commit,,
2027-01-07 14:00:19.367,4113,88206,request,orders,AccessShare
2027-01-07 14:00:19.367,4113,88206,grant,orders,AccessShare
2027-01-07 14:00:23.735,4113,88206,commit,,
2027-01-07 14:00:27.724,4104,88207,request,orders,RowExclusive
2027-01-07 14:00:27.724,4104,88207,grant,orders,RowExclusive
2027-01-07 14:00:28.111,4107,88208,request,orders,RowExclusive
2027-01-07 14:00:28.111,4107,88208,grant,orders,RowExclusive
2027-01-07 14:00:29.760,4104,88207,commit,,
2027-01-07 14:00:34.351,4107,88208,commit,,
2027-01-07 14:00:37.567,4112,88209,request,orders,RowExclusive
2027-01-07 14:00:37.567,4112,88209,grant,orders,RowExclusive
2027-01-07 14:00:41.200,4103,88210,request,orders,AccessShare
2027-01-07 14:00:41.200,4103,88210,grant,orders,AccessShare
2027-01-07 14:00:41.240,4103,88210,request,customers,AccessShare
2027-01-07 14:00:41.240,4103,88210,grant,customers,AccessShare
2027-01-07 14:00:41.722,4112,88209,commit,,
2027-01-07 14:00:53.561,4110,88211,request,orders,RowExclusive
2027-01-07 14:00:53.561,4110,88211,grant,orders,RowExclusive
2027-01-07 14:00:56.031,4109,88212,request,orders,AccessShare
2027-01-07 14:00:56.031,4109,88212,grant,orders,AccessShare
2027-01-07 14:00:58.263,4109,88212,commit,,
2027-01-07 14:00:59.624,4110,88211,commit,,
2027-01-07 14:01:04.096,4113,88213,request,orders,RowExclusive
2027-01-07 14:01:04.096,4113,88213,grant,orders,RowExclusive
2027-01-07 14:01:09.600,4113,88213,commit,,
2027-01-07 14:01:12.500,4106,88214,request,orders,AccessExclusive
2027-01-07 14:01:24.441,4111,88215,request,products,AccessShare
2027-01-07 14:01:24.441,4111,88215,grant,products,AccessShare
2027-01-07 14:01:26.402,4112,88216,request,orders,RowExclusive
2027-01-07 14:01:26.773,4111,88215,commit,,
2027-01-07 14:01:29.439,4114,88217,request,orders,RowExclusive
2027-01-07 14:01:33.720,4101,88218,request,products,RowExclusive
2027-01-07 14:01:33.720,4101,88218,grant,products,RowExclusive
2027-01-07 14:01:34.188,4107,88219,request,orders,RowExclusive
2027-01-07 14:01:34.259,4102,88220,request,orders,AccessShare
2027-01-07 14:01:35.262,4104,88221,request,products,AccessShare
2027-01-07 14:01:35.262,4104,88221,grant,products,AccessShare
2027-01-07 14:01:36.100,4108,88222,request,stock:17,Exclusive
2027-01-07 14:01:36.100,4108,88222,grant,stock:17,Exclusive
2027-01-07 14:01:36.400,4108,88222,request,orders,RowExclusive
2027-01-07 14:01:38.649,4104,88221,commit,,
2027-01-07 14:01:38.892,4101,88218,commit,,
2027-01-07 14:01:51.450,4110,88223,request,orders,RowExclusive
2027-01-07 14:01:53.304,4113,88224,request,orders,RowExclusive
2027-01-07 14:02:10.700,4105,88225,request,stock:17,Exclusive
2027-01-07 14:02:10.844,4109,88226,request,orders,AccessShare
2027-01-07 14:02:18.351,4111,88227,request,orders,RowExclusive
2027-01-07 14:02:48.581,4104,88228,request,products,AccessShare
2027-01-07 14:02:48.581,4104,88228,grant,products,AccessShare
2027-01-07 14:02:55.061,4104,88228,commit,,
2027-01-07 14:03:05.618,4101,88229,request,products,RowExclusive
2027-01-07 14:03:05.618,4101,88229,grant,products,RowExclusive
2027-01-07 14:03:07.709,4101,88229,commit,,
2027-01-07 14:04:00.049,4101,88230,request,orders,RowExclusive
2027-01-07 14:04:27.345,4104,88231,request,orders,AccessShare
2027-01-07 14:05:12.540,4103,88210,rollback,,
2027-01-07 14:05:12.540,4106,88214,grant,orders,AccessExclusive
2027-01-07 14:05:18.940,4106,88214,commit,,
2027-01-07 14:05:18.940,4112,88216,grant,orders,RowExclusive
2027-01-07 14:05:18.940,4114,88217,grant,orders,RowExclusive
2027-01-07 14:05:18.940,4107,88219,grant,orders,RowExclusive
2027-01-07 14:05:18.940,4102,88220,grant,orders,AccessShare
2027-01-07 14:05:18.940,4108,88222,grant,orders,RowExclusive
2027-01-07 14:05:18.940,4110,88223,grant,orders,RowExclusive
2027-01-07 14:05:18.940,4113,88224,grant,orders,RowExclusive
2027-01-07 14:05:18.940,4109,88226,grant,orders,AccessShare
2027-01-07 14:05:18.940,4111,88227,grant,orders,RowExclusive
2027-01-07 14:05:18.940,4101,88230,grant,orders,RowExclusive
2027-01-07 14:05:18.940,4104,88231,grant,orders,AccessShare
2027-01-07 14:05:20.986,4111,88227,commit,,
2027-01-07 14:05:21.163,4101,88230,commit,,
2027-01-07 14:05:21.440,4108,88222,commit,,
2027-01-07 14:05:21.440,4105,88225,grant,stock:17,Exclusive
2027-01-07 14:05:21.622,4102,88220,commit,,
2027-01-07 14:05:21.787,4104,88231,commit,,
2027-01-07 14:05:21.897,4114,88217,commit,,
2027-01-07 14:05:22.407,4112,88216,commit,,
2027-01-07 14:05:22.596,4109,88226,commit,,
2027-01-07 14:05:22.848,4110,88223,commit,,
2027-01-07 14:05:23.160,4107,88219,commit,,
2027-01-07 14:05:24.440,4105,88225,commit,,
2027-01-07 14:05:25.749,4113,88224,commit,,
2027-01-07 14:05:45.200,4115,88232,request,account:7,Exclusive
2027-01-07 14:05:45.200,4115,88232,grant,account:7,Exclusive
2027-01-07 14:05:46.100,4116,88233,request,account:9,Exclusive
2027-01-07 14:05:46.100,4116,88233,grant,account:9,Exclusive
2027-01-07 14:05:47.200,4115,88232,request,account:9,Exclusive
2027-01-07 14:05:48.100,4116,88233,request,account:7,Exclusive
2027-01-07 14:05:49.100,4116,88233,rollback,,
2027-01-07 14:05:49.100,4115,88232,grant,account:9,Exclusive
2027-01-07 14:05:50.600,4115,88232,commit,,
2027-01-07 14:06:01.408,4110,88234,request,products,AccessShare
2027-01-07 14:06:01.408,4110,88234,grant,products,AccessShare
2027-01-07 14:06:01.476,4107,88235,request,orders,RowExclusive
2027-01-07 14:06:01.476,4107,88235,grant,orders,RowExclusive
2027-01-07 14:06:02.613,4104,88236,request,orders,AccessShare
2027-01-07 14:06:02.613,4104,88236,grant,orders,AccessShare
2027-01-07 14:06:05.225,4104,88236,commit,,
2027-01-07 14:06:06.390,4107,88235,commit,,
2027-01-07 14:06:06.441,4110,88234,commit,,
2027-01-07 14:06:10.071,4109,88237,request,orders,RowExclusive
2027-01-07 14:06:10.071,4109,88237,grant,orders,RowExclusive
2027-01-07 14:06:10.869,4113,88238,request,orders,RowExclusive
2027-01-07 14:06:10.869,4113,88238,grant,orders,RowExclusive
2027-01-07 14:06:13.080,4109,88237,commit,,
2027-01-07 14:06:15.328,4113,88238,commit,,
