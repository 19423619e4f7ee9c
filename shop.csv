month,units,visits,sales
jan,8,54,81
feb,19,41,188
mar,18,66,183
apr,5,47,49
may,12,70,121
jun,30,52,297
jul,20,38,204
aug,16,61,158
sep,21,58,212
oct,17,44,169
nov,3,63,33
dec,22,49,219
total,191,643,1914
