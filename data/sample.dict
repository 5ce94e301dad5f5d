# A few phrases for the demo and the tests. The weights are made up.
的	de	90000
得	de	6000
地	de	5000
地	di	4000
了	le	30000
我	wo	40000
窝	wo	100
我们	wo men	15000
们	men	2000
门	men	1500
你	ni	25000
泥	ni	200
尼	ni	400
拟	ni	150
逆	ni	120
腻	ni	60
倪	ni	30
你们	ni men	4000
你好	ni hao	3000
年	nian	9000
好	hao	14000
号	hao	3000
浩	hao	80
豪	hao	120
哈	ha	500
海	hai	1500
还	hai	9000
很	hen	10000
吗	ma	7000
妈	ma	900
马	ma	1100
妈妈	ma ma	1600
他	ta	22000
她	ta	12000
它	ta	5000
是	shi	45000
时	shi	8000
事	shi	6000
十	shi	4000
市	shi	3500
使	shi	3000
式	shi	1200
试	shi	1000
石	shi	700
师	shi	600
诗	shi	500
史	shi	400
世界	shi jie	4000
时间	shi jian	5000
事件	shi jian	1500
实践	shi jian	900
西	xi	2000
洗	xi	600
喜	xi	400
喜欢	xi huan	3500
西安	xi an	800
下	xia	8000
先	xian	4000
现	xian	1800
线	xian	1500
现在	xian zai	6000
想	xiang	9000
安	an	900
按	an	1200
案	an	400
爱	ai	4000
啊	a	3000
方	fang	1800
放	fang	2200
方案	fang an	1400
反	fan	900
饭	fan	1000
反感	fan gan	200
感	gan	700
干	gan	1600
可	ke	5000
可能	ke neng	6000
能	neng	10000
肯	ken	300
中	zhong	14000
种	zhong	4000
中国	zhong guo	12000
中文	zhong wen	1000
中华	zhong hua	700
中华人民共和国	zhong hua ren min gong he guo	600
国	guo	3500
过	guo	7000
华	hua	600
话	hua	3000
人	ren	20000
人民	ren min	2500
民	min	500
共	gong	900
和	he	21000
这	zhe	19000
这个	zhe ge	9000
个	ge	13000
在	zai	32000
再	zai	5000
再见	zai jian	700
见	jian	2500
界	jie	300
欢	huan	100
文	wen	900
问	wen	2500
去	qu	9000
北	bei	1000
京	jing	300
北京	bei jing	3500
上	shang	15000
上海	shang hai	2800
今	jin	400
天	tian	4000
今天	jin tian	4000
天气	tian qi	900
天安门	tian an men	200
气	qi	1000
谢	xie	300
写	xie	1800
谢谢	xie xie	1500
学	xue	2000
学习	xue xi	2500
拼	pin	150
音	yin	400
拼音	pin yin	200
书	shu	2000
入	ru	700
法	fa	1500
输入	shu ru	600
输入法	shu ru fa	150
绿	lü	400
色	se	700
绿色	lü se	500
女	nü	1500
策	ce	80
略	lüe	200
策略	ce lüe	600
吃	chi	3000
吃饭	chi fan	1200
