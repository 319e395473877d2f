tag,species,x,y
1,oak,1.31,17.34
2,oak,14.57,5.21
3,oak,0.91,3.74
4,oak,7.82,11.91
5,oak,19.34,2.85
6,oak,7.20,4.60
7,pawpaw,14.58,11.19
8,pawpaw,8.14,3.32
9,pawpaw,15.77,16.15
10,pawpaw,8.50,3.61
11,pawpaw,12.29,5.90
12,pawpaw,16.56,4.36
13,pawpaw,18.47,11.17
14,pawpaw,16.04,14.03
15,pawpaw,15.65,9.14
16,pawpaw,10.34,3.14
17,maple,5.31,17.49
18,maple,3.61,1.91
19,maple,12.33,13.54
20,maple,13.63,18.92
21,maple,3.11,14.78
22,maple,17.69,10.98
23,maple,11.10,5.12
24,maple,17.48,11.10
25,maple,16.77,7.18
26,maple,14.75,4.55
27,maple,0.69,11.91
28,maple,7.98,12.03
29,maple,0.68,4.68
30,beech,4.14,8.70
31,beech,6.75,6.52
32,beech,12.20,15.35
33,dogwood,6.71,11.76
34,dogwood,6.06,3.94
35,dogwood,16.25,4.36
36,dogwood,2.02,16.25
37,oak,2.90,37.25
38,oak,9.12,27.26
39,oak,10.66,34.76
40,oak,8.91,21.78
41,oak,0.07,32.43
42,pawpaw,17.73,23.21
43,pawpaw,14.90,24.40
44,pawpaw,12.43,23.72
45,pawpaw,11.21,25.97
46,maple,11.68,38.32
47,maple,5.30,31.42
48,maple,13.36,38.49
49,maple,2.14,23.82
50,maple,7.74,35.90
51,maple,8.79,27.37
52,maple,6.68,36.82
53,maple,8.82,28.22
54,maple,7.91,34.02
55,maple,10.78,20.74
56,maple,6.27,24.11
57,maple,13.28,33.60
58,maple,15.93,39.56
59,maple,10.63,36.65
60,maple,2.63,36.46
61,maple,19.08,26.20
62,maple,14.39,23.04
63,maple,17.07,34.12
64,beech,15.12,22.26
65,beech,8.79,27.40
66,beech,13.17,35.13
67,beech,3.65,20.80
68,dogwood,8.35,27.03
69,dogwood,7.45,21.86
70,oak,0.34,54.23
71,oak,10.81,59.87
72,oak,1.16,43.76
73,oak,10.79,45.26
74,oak,14.97,48.85
75,oak,5.58,55.78
76,pawpaw,13.66,54.82
77,pawpaw,15.24,51.61
78,pawpaw,13.25,54.87
79,pawpaw,10.41,49.50
80,pawpaw,16.69,50.95
81,pawpaw,10.26,50.20
82,maple,11.10,51.48
83,maple,5.20,59.18
84,maple,3.98,47.11
85,maple,11.75,57.69
86,maple,6.44,57.35
87,maple,2.69,45.20
88,maple,11.48,42.99
89,maple,12.82,52.41
90,maple,4.32,42.82
91,maple,1.01,52.53
92,maple,0.60,44.00
93,beech,9.43,58.42
94,beech,12.35,41.51
95,beech,8.25,51.26
96,beech,4.07,41.05
97,beech,13.02,59.80
98,beech,17.54,57.59
99,dogwood,10.92,46.23
100,oak,0.18,69.71
101,oak,1.81,63.02
102,oak,19.65,60.46
103,oak,3.66,75.66
104,oak,14.92,67.58
105,oak,6.61,66.90
106,pawpaw,2.65,72.74
107,pawpaw,2.36,76.21
108,pawpaw,3.02,76.19
109,pawpaw,3.57,74.35
110,pawpaw,3.17,73.44
111,pawpaw,1.71,76.94
112,pawpaw,0.51,70.09
113,maple,0.51,61.27
114,maple,1.85,66.26
115,maple,16.66,74.55
116,maple,14.38,77.40
117,maple,4.33,65.92
118,maple,12.05,60.36
119,maple,0.15,60.66
120,maple,11.65,61.59
121,maple,18.01,75.47
122,maple,10.28,61.50
123,maple,8.37,78.98
124,maple,5.36,75.12
125,maple,0.10,75.49
126,maple,0.12,63.26
127,maple,1.45,61.29
128,maple,2.48,63.62
129,maple,16.60,76.27
130,beech,10.99,79.63
131,dogwood,3.11,62.19
132,dogwood,14.06,67.91
133,oak,20.95,17.24
134,oak,36.12,13.28
135,oak,37.39,2.88
136,oak,26.77,12.38
137,oak,22.31,9.29
138,pawpaw,36.12,6.30
139,pawpaw,20.38,2.48
140,pawpaw,20.85,4.64
141,pawpaw,38.43,9.94
142,pawpaw,23.09,5.19
143,maple,27.10,7.68
144,maple,36.10,1.31
145,maple,33.64,8.24
146,maple,32.93,7.67
147,maple,29.00,8.63
148,maple,35.63,4.20
149,maple,20.13,5.29
150,maple,34.00,8.01
151,maple,36.94,7.14
152,maple,22.02,0.26
153,maple,36.56,7.58
154,beech,29.03,7.27
155,beech,29.18,7.68
156,beech,27.79,13.87
157,beech,28.64,2.84
158,beech,24.77,5.23
159,beech,25.50,13.53
160,beech,27.00,5.23
161,dogwood,35.95,3.11
162,dogwood,20.92,8.26
163,dogwood,36.13,1.79
164,dogwood,37.45,3.76
165,dogwood,39.88,15.88
166,oak,33.79,24.80
167,oak,31.58,38.50
168,oak,27.85,32.80
169,oak,37.58,34.53
170,oak,22.63,23.32
171,oak,23.44,29.70
172,pawpaw,24.09,38.54
173,pawpaw,20.40,25.00
174,pawpaw,25.44,22.90
175,pawpaw,24.61,27.02
176,pawpaw,27.91,21.14
177,pawpaw,26.56,22.66
178,pawpaw,25.59,20.71
179,pawpaw,22.71,29.35
180,pawpaw,25.94,23.00
181,pawpaw,38.60,30.58
182,maple,29.06,39.90
183,maple,25.09,36.66
184,maple,21.67,33.71
185,maple,27.09,37.59
186,maple,37.50,29.50
187,maple,38.55,27.66
188,maple,35.10,39.54
189,maple,26.33,22.06
190,maple,25.87,23.89
191,maple,21.64,21.07
192,maple,26.78,39.50
193,maple,26.07,32.67
194,maple,22.90,21.90
195,maple,21.70,32.21
196,maple,22.96,23.57
197,beech,22.81,22.85
198,beech,24.37,39.95
199,beech,30.64,27.10
200,dogwood,23.42,29.63
201,dogwood,23.34,28.89
202,dogwood,23.64,29.72
203,dogwood,24.84,29.88
204,dogwood,38.23,32.85
205,dogwood,37.30,33.94
206,dogwood,35.69,24.13
207,dogwood,26.94,34.65
208,yew,23.33,33.15
209,yew,21.62,34.90
210,yew,23.74,22.95
211,oak,30.14,48.25
212,oak,36.62,46.28
213,oak,36.34,56.36
214,oak,25.07,53.73
215,oak,34.79,51.53
216,oak,26.32,44.13
217,pawpaw,28.70,54.93
218,pawpaw,28.26,52.22
219,pawpaw,26.86,40.19
220,maple,35.41,58.99
221,maple,38.28,41.34
222,maple,28.65,53.32
223,maple,29.92,44.14
224,maple,26.46,50.35
225,maple,27.22,44.07
226,maple,20.93,41.17
227,maple,20.27,55.60
228,maple,33.98,58.55
229,maple,38.49,51.58
230,maple,30.64,58.83
231,maple,37.28,47.74
232,maple,25.04,54.55
233,beech,30.95,54.22
234,beech,20.90,54.55
235,beech,36.52,48.26
236,beech,33.22,55.48
237,dogwood,37.95,45.91
238,dogwood,31.32,49.34
239,dogwood,28.75,47.17
240,dogwood,23.02,53.21
241,yew,23.02,53.55
242,oak,27.95,73.31
243,oak,20.48,75.28
244,oak,34.00,73.94
245,oak,37.70,79.07
246,oak,36.13,62.88
247,oak,29.64,66.40
248,oak,23.00,65.57
249,oak,25.42,60.05
250,pawpaw,35.11,75.89
251,pawpaw,34.78,74.44
252,maple,33.69,67.84
253,maple,35.58,64.86
254,maple,27.92,76.38
255,maple,38.12,71.79
256,maple,38.87,73.96
257,maple,26.21,66.33
258,maple,26.34,70.12
259,maple,22.15,75.92
260,maple,35.76,71.17
261,maple,32.57,64.87
262,maple,33.38,70.16
263,maple,31.24,68.25
264,maple,20.26,77.95
265,maple,26.05,67.25
266,maple,32.62,73.96
267,beech,30.26,74.49
268,beech,34.58,75.60
269,beech,26.43,65.76
270,beech,22.42,79.12
271,beech,30.47,67.96
272,dogwood,32.34,75.51
273,dogwood,36.75,77.41
274,dogwood,30.63,68.36
275,yew,25.34,77.76
276,yew,31.46,63.30
277,oak,46.91,19.73
278,oak,40.59,18.99
279,oak,41.39,12.89
280,oak,51.70,10.70
281,pawpaw,47.86,7.86
282,pawpaw,47.11,8.57
283,pawpaw,40.25,12.88
284,pawpaw,47.24,10.54
285,pawpaw,44.17,2.13
286,maple,51.92,4.03
287,maple,42.08,19.03
288,maple,47.19,6.83
289,maple,45.77,5.91
290,maple,50.05,3.06
291,maple,56.59,16.59
292,maple,45.39,4.79
293,maple,56.12,0.77
294,maple,46.55,12.43
295,maple,58.25,3.99
296,maple,50.64,8.33
297,maple,41.61,18.10
298,maple,52.90,11.16
299,maple,47.86,9.56
300,maple,42.53,8.39
301,beech,53.70,17.57
302,beech,44.95,5.69
303,beech,46.16,7.86
304,beech,59.05,14.03
305,beech,45.66,12.93
306,beech,52.61,3.65
307,beech,45.60,2.60
308,beech,49.10,0.84
309,beech,45.76,9.61
310,yew,44.34,5.33
311,oak,54.51,25.00
312,oak,45.57,33.74
313,oak,49.93,27.08
314,oak,59.58,20.79
315,oak,41.55,25.53
316,pawpaw,58.90,25.08
317,pawpaw,57.17,32.22
318,pawpaw,40.14,31.13
319,pawpaw,59.50,32.37
320,pawpaw,56.47,29.62
321,pawpaw,59.66,37.16
322,pawpaw,59.53,32.41
323,pawpaw,58.56,34.80
324,pawpaw,40.56,33.17
325,pawpaw,58.87,30.64
326,maple,57.57,23.68
327,maple,54.14,30.90
328,maple,42.90,21.34
329,maple,56.87,21.04
330,maple,54.27,35.00
331,maple,46.60,35.45
332,maple,50.02,22.73
333,maple,58.04,20.15
334,maple,50.38,34.79
335,maple,42.87,24.00
336,maple,45.10,32.70
337,beech,40.73,25.65
338,beech,46.95,35.44
339,beech,50.24,27.74
340,beech,56.97,36.12
341,beech,40.55,34.11
342,beech,47.45,25.56
343,beech,40.20,20.43
344,beech,49.95,21.87
345,beech,55.72,30.67
346,beech,57.32,22.59
347,dogwood,59.39,28.41
348,oak,54.38,45.92
349,oak,53.92,54.23
350,oak,48.82,58.36
351,oak,44.11,52.01
352,oak,59.59,45.11
353,oak,42.77,46.05
354,oak,47.84,43.93
355,maple,47.77,46.54
356,maple,54.54,58.52
357,maple,50.42,48.84
358,maple,45.00,52.39
359,maple,53.01,57.05
360,maple,49.12,54.98
361,maple,44.72,45.86
362,maple,55.53,52.99
363,maple,44.64,49.57
364,maple,59.17,51.13
365,maple,50.52,56.92
366,maple,58.14,59.47
367,maple,47.66,41.74
368,maple,41.61,52.78
369,beech,44.59,58.71
370,beech,58.09,40.29
371,dogwood,48.54,58.13
372,dogwood,53.68,49.21
373,oak,52.47,62.05
374,oak,59.40,66.10
375,oak,46.29,65.33
376,oak,45.56,73.33
377,oak,50.58,72.83
378,pawpaw,49.10,72.54
379,pawpaw,46.81,70.52
380,pawpaw,46.17,70.60
381,pawpaw,49.55,76.61
382,pawpaw,46.30,71.84
383,pawpaw,46.23,75.43
384,pawpaw,48.75,73.21
385,pawpaw,47.09,71.08
386,maple,47.76,78.77
387,maple,59.35,72.19
388,maple,51.83,78.00
389,maple,43.86,71.78
390,maple,49.44,69.71
391,maple,51.58,72.16
392,maple,53.61,72.01
393,maple,41.96,62.74
394,maple,41.05,69.57
395,maple,51.16,74.65
396,maple,47.05,60.68
397,maple,48.87,69.90
398,maple,41.46,78.11
399,maple,43.84,64.23
400,maple,53.35,67.22
401,maple,47.77,64.27
402,maple,45.13,73.50
403,maple,44.03,65.82
404,beech,50.69,67.66
405,beech,51.00,68.27
406,beech,41.17,74.55
407,dogwood,50.90,60.29
408,dogwood,47.15,73.41
409,dogwood,53.45,62.58
410,yew,49.62,73.65
411,oak,76.57,12.77
412,oak,61.75,10.14
413,oak,70.47,4.56
414,oak,63.09,3.35
415,oak,78.19,19.65
416,oak,71.24,10.77
417,pawpaw,75.51,0.66
418,pawpaw,75.72,9.19
419,pawpaw,75.26,0.81
420,maple,66.62,5.87
421,maple,77.52,12.16
422,maple,70.20,7.21
423,maple,70.58,0.65
424,maple,79.29,4.48
425,maple,62.88,19.66
426,maple,68.40,7.42
427,maple,72.09,5.55
428,maple,60.49,10.74
429,maple,72.90,8.21
430,maple,69.87,8.42
431,maple,72.06,9.78
432,maple,68.61,4.92
433,maple,61.74,1.62
434,maple,76.94,15.37
435,beech,67.44,19.48
436,beech,65.65,2.74
437,beech,62.50,8.90
438,beech,61.18,12.99
439,beech,78.80,17.68
440,dogwood,77.51,12.29
441,dogwood,61.86,10.94
442,dogwood,77.51,13.68
443,oak,66.56,33.66
444,oak,60.86,28.09
445,oak,60.80,37.97
446,pawpaw,63.43,27.15
447,pawpaw,61.02,28.77
448,pawpaw,62.00,28.56
449,pawpaw,79.17,30.95
450,pawpaw,71.27,34.22
451,pawpaw,62.68,24.96
452,pawpaw,73.84,32.42
453,pawpaw,60.10,29.39
454,pawpaw,77.77,37.65
455,pawpaw,63.40,28.57
456,pawpaw,76.62,33.77
457,pawpaw,63.54,27.54
458,pawpaw,60.59,33.36
459,pawpaw,74.23,32.15
460,pawpaw,73.91,30.86
461,pawpaw,60.69,32.24
462,pawpaw,62.62,33.58
463,maple,72.13,23.67
464,maple,77.84,34.78
465,maple,76.96,33.06
466,maple,78.09,33.77
467,maple,75.39,29.84
468,maple,77.11,33.51
469,maple,62.57,31.09
470,maple,74.42,20.50
471,maple,76.42,26.92
472,maple,66.13,33.66
473,maple,75.76,35.56
474,maple,72.88,31.10
475,maple,71.36,35.47
476,maple,60.56,28.99
477,beech,68.61,36.23
478,beech,62.66,22.76
479,beech,72.72,36.62
480,beech,61.94,34.99
481,beech,61.36,36.36
482,dogwood,61.64,39.07
483,dogwood,60.27,29.37
484,oak,62.29,59.34
485,oak,77.49,55.57
486,oak,64.97,46.45
487,oak,69.14,57.57
488,oak,78.04,46.47
489,oak,70.82,50.58
490,pawpaw,67.20,54.94
491,pawpaw,71.57,53.90
492,pawpaw,70.75,51.20
493,pawpaw,72.96,53.44
494,pawpaw,67.30,55.14
495,pawpaw,60.09,46.30
496,pawpaw,61.94,43.84
497,pawpaw,71.50,52.66
498,pawpaw,60.42,42.10
499,pawpaw,67.01,51.78
500,pawpaw,68.94,52.52
501,maple,68.71,40.63
502,maple,64.51,50.87
503,maple,73.62,42.30
504,maple,78.37,59.29
505,maple,61.13,48.96
506,maple,62.16,52.05
507,maple,63.63,57.92
508,maple,75.70,58.26
509,maple,76.74,49.88
510,maple,76.77,55.48
511,maple,60.80,42.96
512,beech,66.52,47.55
513,beech,65.68,49.21
514,dogwood,71.67,49.20
515,dogwood,69.27,56.66
516,dogwood,68.68,56.52
517,dogwood,72.50,48.44
518,dogwood,70.14,47.65
519,oak,79.52,75.40
520,oak,73.99,73.79
521,oak,69.06,77.33
522,oak,74.98,67.59
523,oak,61.08,73.45
524,oak,64.74,63.81
525,maple,69.69,63.12
526,maple,64.89,71.37
527,maple,64.31,67.49
528,maple,64.06,76.50
529,maple,63.20,67.55
530,maple,79.05,71.71
531,maple,63.39,73.50
532,maple,61.44,63.68
533,maple,77.15,66.97
534,maple,71.60,68.08
535,maple,76.27,69.66
536,maple,65.83,70.62
537,maple,60.18,60.56
538,beech,75.54,72.42
539,beech,78.38,75.43
540,beech,74.02,73.63
541,beech,73.14,72.94
542,dogwood,76.15,66.37
543,dogwood,69.59,78.74
544,dogwood,62.11,65.86
545,dogwood,65.14,63.65
546,dogwood,65.95,63.33
547,oak,90.09,9.06
548,oak,97.51,1.83
549,oak,83.84,10.45
550,oak,89.35,0.08
551,oak,85.19,15.72
552,oak,81.18,5.47
553,pawpaw,85.29,9.93
554,pawpaw,85.87,7.37
555,pawpaw,88.27,12.43
556,pawpaw,86.83,12.90
557,pawpaw,90.66,13.26
558,pawpaw,84.50,15.32
559,pawpaw,91.06,8.91
560,maple,93.39,7.35
561,maple,89.18,11.86
562,maple,88.53,15.72
563,maple,96.59,19.27
564,maple,82.97,11.04
565,maple,94.68,16.42
566,maple,91.21,11.60
567,maple,99.75,10.67
568,maple,85.73,13.05
569,maple,85.26,19.05
570,beech,81.66,5.67
571,beech,87.17,4.65
572,beech,84.75,14.19
573,beech,93.42,3.63
574,dogwood,85.83,16.75
575,dogwood,90.53,10.51
576,oak,89.37,23.90
577,oak,81.85,38.46
578,oak,97.60,36.28
579,oak,97.25,30.38
580,oak,98.88,23.46
581,oak,87.69,38.44
582,pawpaw,87.00,37.55
583,pawpaw,89.25,39.09
584,pawpaw,85.97,39.72
585,pawpaw,81.60,33.68
586,pawpaw,86.92,39.64
587,maple,91.84,30.57
588,maple,97.43,35.41
589,maple,91.54,30.28
590,maple,92.48,29.64
591,maple,98.80,24.14
592,maple,83.59,23.49
593,maple,97.21,30.73
594,maple,94.60,37.29
595,maple,97.29,34.23
596,maple,91.82,30.54
597,maple,91.95,22.57
598,beech,86.23,26.25
599,beech,87.89,24.48
600,beech,88.53,29.64
601,beech,94.02,31.22
602,beech,98.43,24.94
603,dogwood,98.37,22.79
604,dogwood,97.44,30.91
605,dogwood,96.88,23.20
606,oak,94.34,51.92
607,oak,98.67,42.68
608,oak,86.99,55.07
609,oak,81.30,51.38
610,oak,88.79,43.65
611,pawpaw,85.94,41.43
612,pawpaw,84.24,54.20
613,pawpaw,95.34,53.95
614,pawpaw,84.41,47.47
615,pawpaw,99.82,51.26
616,pawpaw,96.80,49.82
617,pawpaw,88.28,43.87
618,pawpaw,98.85,55.82
619,pawpaw,83.67,51.75
620,pawpaw,82.89,52.05
621,pawpaw,95.24,51.52
622,pawpaw,87.00,40.72
623,pawpaw,96.73,56.65
624,pawpaw,96.25,51.32
625,pawpaw,88.35,41.42
626,pawpaw,82.50,53.04
627,pawpaw,91.63,53.36
628,maple,96.08,47.91
629,maple,91.76,45.92
630,maple,83.77,54.06
631,maple,82.91,52.08
632,maple,83.48,49.13
633,maple,89.45,55.14
634,maple,86.03,54.63
635,beech,91.60,50.91
636,beech,84.17,49.55
637,beech,81.83,52.72
638,beech,85.10,58.36
639,dogwood,88.75,45.26
640,dogwood,89.47,44.23
641,dogwood,98.98,41.44
642,dogwood,84.67,54.89
643,oak,98.24,69.79
644,oak,92.97,75.36
645,oak,97.87,79.87
646,maple,87.42,66.05
647,maple,99.91,60.50
648,maple,97.21,79.53
649,maple,92.02,75.01
650,maple,93.73,75.97
651,maple,88.45,79.16
652,maple,91.71,63.44
653,maple,95.78,66.72
654,beech,85.66,62.30
655,beech,85.69,79.76
656,beech,90.09,62.29
657,beech,83.57,62.61
658,dogwood,98.98,67.66
