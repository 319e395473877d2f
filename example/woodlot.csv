tag,species,x,y,dbh
1,oak,1.31,17.34,47.9
2,oak,14.57,5.21,37.8
3,oak,0.91,3.74,60.7
4,oak,7.82,11.91,55.9
5,oak,19.34,2.85,33.4
6,oak,7.20,4.60,60.4
7,pawpaw,14.58,11.19,4.4
8,pawpaw,8.14,3.32,5.5
9,pawpaw,15.77,16.15,4.8
10,pawpaw,8.50,3.61,4.3
11,pawpaw,12.29,5.90,9.9
12,pawpaw,16.56,4.36,6.7
13,pawpaw,18.47,11.17,4.1
14,pawpaw,16.04,14.03,9.9
15,pawpaw,15.65,9.14,9.8
16,pawpaw,10.34,3.14,11.5
17,maple,5.31,17.49,13.9
18,maple,3.61,1.91,19.2
19,maple,12.33,13.54,12.7
20,maple,13.63,18.92,26.5
21,maple,3.11,14.78,11.8
22,maple,17.69,10.98,28.5
23,maple,11.10,5.12,16.4
24,maple,17.48,11.10,19.5
25,maple,16.77,7.18,19.4
26,maple,14.75,4.55,18.9
27,maple,0.69,11.91,17.5
28,maple,7.98,12.03,20.6
29,maple,0.68,4.68,27.9
30,beech,4.14,8.70,32.6
31,beech,6.75,6.52,29.0
32,beech,12.20,15.35,26.4
33,dogwood,6.71,11.76,5.7
34,dogwood,6.06,3.94,12.2
35,dogwood,16.25,4.36,8.6
36,dogwood,2.02,16.25,8.5
37,oak,2.90,37.25,38.2
38,oak,9.12,27.26,32.9
39,oak,10.66,34.76,40.6
40,oak,8.91,21.78,43.5
41,oak,0.07,32.43,22.9
42,pawpaw,17.73,23.21,2.2
43,pawpaw,14.90,24.40,6.8
44,pawpaw,12.43,23.72,7.5
45,pawpaw,11.21,25.97,3.0
46,maple,11.68,38.32,17.0
47,maple,5.30,31.42,11.9
48,maple,13.36,38.49,14.1
49,maple,2.14,23.82,24.5
50,maple,7.74,35.90,15.2
51,maple,8.79,27.37,11.5
52,maple,6.68,36.82,17.8
53,maple,8.82,28.22,19.2
54,maple,7.91,34.02,27.7
55,maple,10.78,20.74,8.4
56,maple,6.27,24.11,9.0
57,maple,13.28,33.60,24.5
58,maple,15.93,39.56,28.4
59,maple,10.63,36.65,11.4
60,maple,2.63,36.46,16.2
61,maple,19.08,26.20,13.9
62,maple,14.39,23.04,12.6
63,maple,17.07,34.12,7.8
64,beech,15.12,22.26,31.5
65,beech,8.79,27.40,25.4
66,beech,13.17,35.13,31.5
67,beech,3.65,20.80,21.2
68,dogwood,8.35,27.03,4.4
69,dogwood,7.45,21.86,7.6
70,oak,0.34,54.23,17.6
71,oak,10.81,59.87,29.1
72,oak,1.16,43.76,15.7
73,oak,10.79,45.26,28.4
74,oak,14.97,48.85,33.3
75,oak,5.58,55.78,76.6
76,pawpaw,13.66,54.82,9.2
77,pawpaw,15.24,51.61,13.3
78,pawpaw,13.25,54.87,3.0
79,pawpaw,10.41,49.50,3.2
80,pawpaw,16.69,50.95,4.3
81,pawpaw,10.26,50.20,8.4
82,maple,11.10,51.48,29.0
83,maple,5.20,59.18,27.0
84,maple,3.98,47.11,16.4
85,maple,11.75,57.69,34.8
86,maple,6.44,57.35,11.2
87,maple,2.69,45.20,14.5
88,maple,11.48,42.99,25.5
89,maple,12.82,52.41,20.2
90,maple,4.32,42.82,13.1
91,maple,1.01,52.53,34.1
92,maple,0.60,44.00,31.7
93,beech,9.43,58.42,12.1
94,beech,12.35,41.51,27.1
95,beech,8.25,51.26,16.2
96,beech,4.07,41.05,41.6
97,beech,13.02,59.80,17.8
98,beech,17.54,57.59,12.4
99,dogwood,10.92,46.23,11.7
100,oak,0.18,69.71,27.9
101,oak,1.81,63.02,18.0
102,oak,19.65,60.46,59.4
103,oak,3.66,75.66,42.6
104,oak,14.92,67.58,33.4
105,oak,6.61,66.90,23.4
106,pawpaw,2.65,72.74,8.6
107,pawpaw,2.36,76.21,4.3
108,pawpaw,3.02,76.19,5.1
109,pawpaw,3.57,74.35,4.1
110,pawpaw,3.17,73.44,10.6
111,pawpaw,1.71,76.94,7.9
112,pawpaw,0.51,70.09,9.6
113,maple,0.51,61.27,15.8
114,maple,1.85,66.26,8.7
115,maple,16.66,74.55,27.5
116,maple,14.38,77.40,15.0
117,maple,4.33,65.92,21.6
118,maple,12.05,60.36,15.9
119,maple,0.15,60.66,19.7
120,maple,11.65,61.59,8.9
121,maple,18.01,75.47,9.9
122,maple,10.28,61.50,18.4
123,maple,8.37,78.98,12.1
124,maple,5.36,75.12,23.4
125,maple,0.10,75.49,25.9
126,maple,0.12,63.26,11.2
127,maple,1.45,61.29,28.0
128,maple,2.48,63.62,45.6
129,maple,16.60,76.27,22.1
130,beech,10.99,79.63,22.8
131,dogwood,3.11,62.19,12.2
132,dogwood,14.06,67.91,6.7
133,oak,20.95,17.24,40.8
134,oak,36.12,13.28,57.8
135,oak,37.39,2.88,34.3
136,oak,26.77,12.38,44.8
137,oak,22.31,9.29,39.9
138,pawpaw,36.12,6.30,5.4
139,pawpaw,20.38,2.48,4.3
140,pawpaw,20.85,4.64,8.6
141,pawpaw,38.43,9.94,5.1
142,pawpaw,23.09,5.19,6.2
143,maple,27.10,7.68,22.6
144,maple,36.10,1.31,29.9
145,maple,33.64,8.24,13.6
146,maple,32.93,7.67,18.7
147,maple,29.00,8.63,16.7
148,maple,35.63,4.20,12.6
149,maple,20.13,5.29,20.2
150,maple,34.00,8.01,27.3
151,maple,36.94,7.14,43.6
152,maple,22.02,0.26,14.4
153,maple,36.56,7.58,27.8
154,beech,29.03,7.27,18.1
155,beech,29.18,7.68,15.6
156,beech,27.79,13.87,36.5
157,beech,28.64,2.84,19.6
158,beech,24.77,5.23,10.7
159,beech,25.50,13.53,41.2
160,beech,27.00,5.23,34.0
161,dogwood,35.95,3.11,5.0
162,dogwood,20.92,8.26,13.2
163,dogwood,36.13,1.79,11.3
164,dogwood,37.45,3.76,5.8
165,dogwood,39.88,15.88,8.9
166,oak,33.79,24.80,26.7
167,oak,31.58,38.50,19.7
168,oak,27.85,32.80,36.5
169,oak,37.58,34.53,46.9
170,oak,22.63,23.32,50.1
171,oak,23.44,29.70,28.0
172,pawpaw,24.09,38.54,4.2
173,pawpaw,20.40,25.00,3.6
174,pawpaw,25.44,22.90,5.8
175,pawpaw,24.61,27.02,9.0
176,pawpaw,27.91,21.14,5.4
177,pawpaw,26.56,22.66,13.9
178,pawpaw,25.59,20.71,3.7
179,pawpaw,22.71,29.35,6.4
180,pawpaw,25.94,23.00,6.0
181,pawpaw,38.60,30.58,6.1
182,maple,29.06,39.90,17.7
183,maple,25.09,36.66,15.4
184,maple,21.67,33.71,34.0
185,maple,27.09,37.59,18.7
186,maple,37.50,29.50,17.2
187,maple,38.55,27.66,32.6
188,maple,35.10,39.54,29.5
189,maple,26.33,22.06,34.3
190,maple,25.87,23.89,27.5
191,maple,21.64,21.07,16.3
192,maple,26.78,39.50,22.4
193,maple,26.07,32.67,16.8
194,maple,22.90,21.90,12.2
195,maple,21.70,32.21,23.4
196,maple,22.96,23.57,18.6
197,beech,22.81,22.85,31.1
198,beech,24.37,39.95,27.7
199,beech,30.64,27.10,30.2
200,dogwood,23.42,29.63,13.5
201,dogwood,23.34,28.89,7.0
202,dogwood,23.64,29.72,23.5
203,dogwood,24.84,29.88,8.3
204,dogwood,38.23,32.85,12.2
205,dogwood,37.30,33.94,7.8
206,dogwood,35.69,24.13,8.2
207,dogwood,26.94,34.65,7.4
208,yew,23.33,33.15,15.5
209,yew,21.62,34.90,15.3
210,yew,23.74,22.95,17.2
211,oak,30.14,48.25,51.9
212,oak,36.62,46.28,29.9
213,oak,36.34,56.36,53.6
214,oak,25.07,53.73,38.9
215,oak,34.79,51.53,39.1
216,oak,26.32,44.13,20.4
217,pawpaw,28.70,54.93,12.7
218,pawpaw,28.26,52.22,4.1
219,pawpaw,26.86,40.19,4.0
220,maple,35.41,58.99,27.1
221,maple,38.28,41.34,45.0
222,maple,28.65,53.32,21.4
223,maple,29.92,44.14,15.8
224,maple,26.46,50.35,23.9
225,maple,27.22,44.07,21.0
226,maple,20.93,41.17,33.1
227,maple,20.27,55.60,20.9
228,maple,33.98,58.55,19.4
229,maple,38.49,51.58,8.3
230,maple,30.64,58.83,13.2
231,maple,37.28,47.74,10.4
232,maple,25.04,54.55,23.3
233,beech,30.95,54.22,15.7
234,beech,20.90,54.55,23.9
235,beech,36.52,48.26,42.5
236,beech,33.22,55.48,49.2
237,dogwood,37.95,45.91,4.2
238,dogwood,31.32,49.34,3.6
239,dogwood,28.75,47.17,5.2
240,dogwood,23.02,53.21,8.0
241,yew,23.02,53.55,10.6
242,oak,27.95,73.31,56.0
243,oak,20.48,75.28,40.6
244,oak,34.00,73.94,46.8
245,oak,37.70,79.07,74.6
246,oak,36.13,62.88,31.4
247,oak,29.64,66.40,72.4
248,oak,23.00,65.57,22.1
249,oak,25.42,60.05,46.4
250,pawpaw,35.11,75.89,3.0
251,pawpaw,34.78,74.44,3.8
252,maple,33.69,67.84,12.1
253,maple,35.58,64.86,16.1
254,maple,27.92,76.38,27.0
255,maple,38.12,71.79,41.8
256,maple,38.87,73.96,22.6
257,maple,26.21,66.33,21.5
258,maple,26.34,70.12,20.8
259,maple,22.15,75.92,22.2
260,maple,35.76,71.17,19.3
261,maple,32.57,64.87,16.1
262,maple,33.38,70.16,16.4
263,maple,31.24,68.25,32.7
264,maple,20.26,77.95,34.0
265,maple,26.05,67.25,27.9
266,maple,32.62,73.96,10.0
267,beech,30.26,74.49,23.0
268,beech,34.58,75.60,19.0
269,beech,26.43,65.76,24.4
270,beech,22.42,79.12,29.7
271,beech,30.47,67.96,14.7
272,dogwood,32.34,75.51,10.0
273,dogwood,36.75,77.41,6.4
274,dogwood,30.63,68.36,5.5
275,yew,25.34,77.76,11.8
276,yew,31.46,63.30,14.9
277,oak,46.91,19.73,45.5
278,oak,40.59,18.99,78.9
279,oak,41.39,12.89,47.6
280,oak,51.70,10.70,51.6
281,pawpaw,47.86,7.86,4.2
282,pawpaw,47.11,8.57,6.1
283,pawpaw,40.25,12.88,4.7
284,pawpaw,47.24,10.54,6.9
285,pawpaw,44.17,2.13,4.9
286,maple,51.92,4.03,12.1
287,maple,42.08,19.03,19.0
288,maple,47.19,6.83,16.0
289,maple,45.77,5.91,16.3
290,maple,50.05,3.06,11.5
291,maple,56.59,16.59,35.4
292,maple,45.39,4.79,24.4
293,maple,56.12,0.77,16.9
294,maple,46.55,12.43,14.7
295,maple,58.25,3.99,25.1
296,maple,50.64,8.33,26.3
297,maple,41.61,18.10,15.4
298,maple,52.90,11.16,19.8
299,maple,47.86,9.56,13.4
300,maple,42.53,8.39,22.8
301,beech,53.70,17.57,45.5
302,beech,44.95,5.69,14.7
303,beech,46.16,7.86,52.5
304,beech,59.05,14.03,38.6
305,beech,45.66,12.93,37.5
306,beech,52.61,3.65,30.9
307,beech,45.60,2.60,53.0
308,beech,49.10,0.84,11.1
309,beech,45.76,9.61,34.5
310,yew,44.34,5.33,13.8
311,oak,54.51,25.00,40.2
312,oak,45.57,33.74,58.0
313,oak,49.93,27.08,28.5
314,oak,59.58,20.79,26.6
315,oak,41.55,25.53,74.4
316,pawpaw,58.90,25.08,6.7
317,pawpaw,57.17,32.22,6.2
318,pawpaw,40.14,31.13,5.1
319,pawpaw,59.50,32.37,5.0
320,pawpaw,56.47,29.62,6.1
321,pawpaw,59.66,37.16,24.1
322,pawpaw,59.53,32.41,3.3
323,pawpaw,58.56,34.80,6.4
324,pawpaw,40.56,33.17,2.2
325,pawpaw,58.87,30.64,13.1
326,maple,57.57,23.68,27.4
327,maple,54.14,30.90,17.0
328,maple,42.90,21.34,13.6
329,maple,56.87,21.04,18.7
330,maple,54.27,35.00,18.4
331,maple,46.60,35.45,16.2
332,maple,50.02,22.73,20.6
333,maple,58.04,20.15,19.7
334,maple,50.38,34.79,23.7
335,maple,42.87,24.00,27.0
336,maple,45.10,32.70,25.0
337,beech,40.73,25.65,18.2
338,beech,46.95,35.44,18.9
339,beech,50.24,27.74,25.7
340,beech,56.97,36.12,25.5
341,beech,40.55,34.11,27.2
342,beech,47.45,25.56,19.4
343,beech,40.20,20.43,22.5
344,beech,49.95,21.87,27.2
345,beech,55.72,30.67,19.3
346,beech,57.32,22.59,18.3
347,dogwood,59.39,28.41,3.7
348,oak,54.38,45.92,25.3
349,oak,53.92,54.23,23.4
350,oak,48.82,58.36,36.3
351,oak,44.11,52.01,39.4
352,oak,59.59,45.11,49.1
353,oak,42.77,46.05,37.7
354,oak,47.84,43.93,27.3
355,maple,47.77,46.54,16.2
356,maple,54.54,58.52,25.4
357,maple,50.42,48.84,11.5
358,maple,45.00,52.39,17.8
359,maple,53.01,57.05,12.1
360,maple,49.12,54.98,20.1
361,maple,44.72,45.86,12.9
362,maple,55.53,52.99,11.9
363,maple,44.64,49.57,15.7
364,maple,59.17,51.13,16.1
365,maple,50.52,56.92,14.5
366,maple,58.14,59.47,24.9
367,maple,47.66,41.74,12.4
368,maple,41.61,52.78,26.9
369,beech,44.59,58.71,18.9
370,beech,58.09,40.29,21.1
371,dogwood,48.54,58.13,5.8
372,dogwood,53.68,49.21,4.5
373,oak,52.47,62.05,51.4
374,oak,59.40,66.10,44.4
375,oak,46.29,65.33,24.2
376,oak,45.56,73.33,58.6
377,oak,50.58,72.83,27.3
378,pawpaw,49.10,72.54,4.2
379,pawpaw,46.81,70.52,4.6
380,pawpaw,46.17,70.60,6.1
381,pawpaw,49.55,76.61,5.3
382,pawpaw,46.30,71.84,3.0
383,pawpaw,46.23,75.43,6.8
384,pawpaw,48.75,73.21,4.1
385,pawpaw,47.09,71.08,5.1
386,maple,47.76,78.77,7.1
387,maple,59.35,72.19,21.4
388,maple,51.83,78.00,22.3
389,maple,43.86,71.78,19.3
390,maple,49.44,69.71,29.8
391,maple,51.58,72.16,33.0
392,maple,53.61,72.01,33.5
393,maple,41.96,62.74,28.5
394,maple,41.05,69.57,25.8
395,maple,51.16,74.65,19.8
396,maple,47.05,60.68,19.7
397,maple,48.87,69.90,38.5
398,maple,41.46,78.11,19.7
399,maple,43.84,64.23,19.1
400,maple,53.35,67.22,13.7
401,maple,47.77,64.27,19.8
402,maple,45.13,73.50,13.8
403,maple,44.03,65.82,18.5
404,beech,50.69,67.66,15.9
405,beech,51.00,68.27,29.9
406,beech,41.17,74.55,28.9
407,dogwood,50.90,60.29,12.7
408,dogwood,47.15,73.41,5.1
409,dogwood,53.45,62.58,9.2
410,yew,49.62,73.65,19.2
411,oak,76.57,12.77,14.5
412,oak,61.75,10.14,33.1
413,oak,70.47,4.56,20.4
414,oak,63.09,3.35,24.2
415,oak,78.19,19.65,62.2
416,oak,71.24,10.77,81.8
417,pawpaw,75.51,0.66,5.0
418,pawpaw,75.72,9.19,9.5
419,pawpaw,75.26,0.81,9.4
420,maple,66.62,5.87,8.9
421,maple,77.52,12.16,16.3
422,maple,70.20,7.21,11.0
423,maple,70.58,0.65,14.2
424,maple,79.29,4.48,19.2
425,maple,62.88,19.66,41.1
426,maple,68.40,7.42,8.0
427,maple,72.09,5.55,12.9
428,maple,60.49,10.74,17.0
429,maple,72.90,8.21,6.9
430,maple,69.87,8.42,14.2
431,maple,72.06,9.78,11.4
432,maple,68.61,4.92,16.9
433,maple,61.74,1.62,27.5
434,maple,76.94,15.37,27.1
435,beech,67.44,19.48,24.3
436,beech,65.65,2.74,67.8
437,beech,62.50,8.90,13.2
438,beech,61.18,12.99,23.7
439,beech,78.80,17.68,15.2
440,dogwood,77.51,12.29,3.8
441,dogwood,61.86,10.94,5.4
442,dogwood,77.51,13.68,11.3
443,oak,66.56,33.66,36.6
444,oak,60.86,28.09,72.3
445,oak,60.80,37.97,26.6
446,pawpaw,63.43,27.15,6.4
447,pawpaw,61.02,28.77,4.2
448,pawpaw,62.00,28.56,4.3
449,pawpaw,79.17,30.95,10.1
450,pawpaw,71.27,34.22,7.9
451,pawpaw,62.68,24.96,3.6
452,pawpaw,73.84,32.42,8.3
453,pawpaw,60.10,29.39,10.7
454,pawpaw,77.77,37.65,13.2
455,pawpaw,63.40,28.57,5.2
456,pawpaw,76.62,33.77,6.7
457,pawpaw,63.54,27.54,4.8
458,pawpaw,60.59,33.36,9.2
459,pawpaw,74.23,32.15,7.4
460,pawpaw,73.91,30.86,2.8
461,pawpaw,60.69,32.24,3.0
462,pawpaw,62.62,33.58,5.1
463,maple,72.13,23.67,22.7
464,maple,77.84,34.78,16.0
465,maple,76.96,33.06,16.6
466,maple,78.09,33.77,14.7
467,maple,75.39,29.84,17.8
468,maple,77.11,33.51,17.8
469,maple,62.57,31.09,17.0
470,maple,74.42,20.50,17.1
471,maple,76.42,26.92,25.2
472,maple,66.13,33.66,30.8
473,maple,75.76,35.56,23.8
474,maple,72.88,31.10,13.9
475,maple,71.36,35.47,16.6
476,maple,60.56,28.99,18.5
477,beech,68.61,36.23,17.4
478,beech,62.66,22.76,24.7
479,beech,72.72,36.62,16.7
480,beech,61.94,34.99,26.9
481,beech,61.36,36.36,22.0
482,dogwood,61.64,39.07,8.7
483,dogwood,60.27,29.37,10.4
484,oak,62.29,59.34,50.8
485,oak,77.49,55.57,22.5
486,oak,64.97,46.45,26.4
487,oak,69.14,57.57,34.1
488,oak,78.04,46.47,21.3
489,oak,70.82,50.58,20.5
490,pawpaw,67.20,54.94,4.8
491,pawpaw,71.57,53.90,4.2
492,pawpaw,70.75,51.20,2.9
493,pawpaw,72.96,53.44,7.0
494,pawpaw,67.30,55.14,7.5
495,pawpaw,60.09,46.30,3.2
496,pawpaw,61.94,43.84,6.7
497,pawpaw,71.50,52.66,4.1
498,pawpaw,60.42,42.10,12.7
499,pawpaw,67.01,51.78,2.2
500,pawpaw,68.94,52.52,2.6
501,maple,68.71,40.63,13.9
502,maple,64.51,50.87,25.0
503,maple,73.62,42.30,18.4
504,maple,78.37,59.29,12.5
505,maple,61.13,48.96,19.2
506,maple,62.16,52.05,17.7
507,maple,63.63,57.92,11.0
508,maple,75.70,58.26,18.4
509,maple,76.74,49.88,26.5
510,maple,76.77,55.48,21.5
511,maple,60.80,42.96,17.4
512,beech,66.52,47.55,15.9
513,beech,65.68,49.21,24.4
514,dogwood,71.67,49.20,3.8
515,dogwood,69.27,56.66,6.8
516,dogwood,68.68,56.52,6.2
517,dogwood,72.50,48.44,11.6
518,dogwood,70.14,47.65,4.4
519,oak,79.52,75.40,44.5
520,oak,73.99,73.79,62.6
521,oak,69.06,77.33,71.5
522,oak,74.98,67.59,63.3
523,oak,61.08,73.45,33.8
524,oak,64.74,63.81,33.0
525,maple,69.69,63.12,28.1
526,maple,64.89,71.37,6.5
527,maple,64.31,67.49,43.8
528,maple,64.06,76.50,29.7
529,maple,63.20,67.55,10.5
530,maple,79.05,71.71,16.1
531,maple,63.39,73.50,20.8
532,maple,61.44,63.68,21.1
533,maple,77.15,66.97,33.7
534,maple,71.60,68.08,17.7
535,maple,76.27,69.66,13.7
536,maple,65.83,70.62,14.9
537,maple,60.18,60.56,34.2
538,beech,75.54,72.42,38.5
539,beech,78.38,75.43,25.9
540,beech,74.02,73.63,26.1
541,beech,73.14,72.94,20.3
542,dogwood,76.15,66.37,4.8
543,dogwood,69.59,78.74,6.6
544,dogwood,62.11,65.86,6.0
545,dogwood,65.14,63.65,10.0
546,dogwood,65.95,63.33,10.5
547,oak,90.09,9.06,35.8
548,oak,97.51,1.83,23.5
549,oak,83.84,10.45,45.1
550,oak,89.35,0.08,58.0
551,oak,85.19,15.72,40.5
552,oak,81.18,5.47,31.4
553,pawpaw,85.29,9.93,7.2
554,pawpaw,85.87,7.37,4.2
555,pawpaw,88.27,12.43,3.2
556,pawpaw,86.83,12.90,4.6
557,pawpaw,90.66,13.26,5.9
558,pawpaw,84.50,15.32,4.9
559,pawpaw,91.06,8.91,4.7
560,maple,93.39,7.35,22.5
561,maple,89.18,11.86,31.1
562,maple,88.53,15.72,18.7
563,maple,96.59,19.27,24.3
564,maple,82.97,11.04,31.9
565,maple,94.68,16.42,23.4
566,maple,91.21,11.60,11.8
567,maple,99.75,10.67,37.2
568,maple,85.73,13.05,20.8
569,maple,85.26,19.05,19.0
570,beech,81.66,5.67,31.7
571,beech,87.17,4.65,36.7
572,beech,84.75,14.19,21.5
573,beech,93.42,3.63,30.5
574,dogwood,85.83,16.75,9.9
575,dogwood,90.53,10.51,8.8
576,oak,89.37,23.90,27.8
577,oak,81.85,38.46,22.0
578,oak,97.60,36.28,53.0
579,oak,97.25,30.38,33.7
580,oak,98.88,23.46,43.4
581,oak,87.69,38.44,33.9
582,pawpaw,87.00,37.55,3.9
583,pawpaw,89.25,39.09,7.5
584,pawpaw,85.97,39.72,3.7
585,pawpaw,81.60,33.68,7.9
586,pawpaw,86.92,39.64,8.1
587,maple,91.84,30.57,8.7
588,maple,97.43,35.41,22.3
589,maple,91.54,30.28,27.0
590,maple,92.48,29.64,20.5
591,maple,98.80,24.14,15.1
592,maple,83.59,23.49,19.6
593,maple,97.21,30.73,22.8
594,maple,94.60,37.29,21.2
595,maple,97.29,34.23,17.4
596,maple,91.82,30.54,14.8
597,maple,91.95,22.57,21.4
598,beech,86.23,26.25,19.9
599,beech,87.89,24.48,39.6
600,beech,88.53,29.64,17.8
601,beech,94.02,31.22,25.9
602,beech,98.43,24.94,25.1
603,dogwood,98.37,22.79,5.0
604,dogwood,97.44,30.91,4.7
605,dogwood,96.88,23.20,8.0
606,oak,94.34,51.92,72.4
607,oak,98.67,42.68,34.1
608,oak,86.99,55.07,22.3
609,oak,81.30,51.38,38.3
610,oak,88.79,43.65,28.8
611,pawpaw,85.94,41.43,6.3
612,pawpaw,84.24,54.20,4.8
613,pawpaw,95.34,53.95,8.4
614,pawpaw,84.41,47.47,6.4
615,pawpaw,99.82,51.26,5.0
616,pawpaw,96.80,49.82,8.8
617,pawpaw,88.28,43.87,4.8
618,pawpaw,98.85,55.82,4.9
619,pawpaw,83.67,51.75,6.7
620,pawpaw,82.89,52.05,10.6
621,pawpaw,95.24,51.52,4.4
622,pawpaw,87.00,40.72,7.2
623,pawpaw,96.73,56.65,4.6
624,pawpaw,96.25,51.32,4.5
625,pawpaw,88.35,41.42,4.9
626,pawpaw,82.50,53.04,5.0
627,pawpaw,91.63,53.36,12.3
628,maple,96.08,47.91,33.1
629,maple,91.76,45.92,16.7
630,maple,83.77,54.06,7.1
631,maple,82.91,52.08,20.5
632,maple,83.48,49.13,32.5
633,maple,89.45,55.14,24.7
634,maple,86.03,54.63,18.2
635,beech,91.60,50.91,21.1
636,beech,84.17,49.55,14.6
637,beech,81.83,52.72,55.6
638,beech,85.10,58.36,15.7
639,dogwood,88.75,45.26,8.8
640,dogwood,89.47,44.23,3.9
641,dogwood,98.98,41.44,4.9
642,dogwood,84.67,54.89,6.4
643,oak,98.24,69.79,50.6
644,oak,92.97,75.36,43.2
645,oak,97.87,79.87,24.5
646,maple,87.42,66.05,13.9
647,maple,99.91,60.50,35.1
648,maple,97.21,79.53,31.1
649,maple,92.02,75.01,22.4
650,maple,93.73,75.97,12.5
651,maple,88.45,79.16,14.8
652,maple,91.71,63.44,26.6
653,maple,95.78,66.72,17.2
654,beech,85.66,62.30,11.0
655,beech,85.69,79.76,17.7
656,beech,90.09,62.29,18.7
657,beech,83.57,62.61,42.3
658,dogwood,98.98,67.66,14.2
