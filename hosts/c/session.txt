:text      hide
x          show x|  [1.想] 2.下 3.先 4.西 5.学 >
i          show xi|  [1.西] 2.洗 3.喜 4.想 5.下 >
'          show xi'|  [1.西] 2.洗 3.喜
a          show xi'a|  [1.西安] 2.西 3.洗 4.喜
n          show xi'an|  [1.西安] 2.西 3.洗 4.喜
2          show 西an|  [1.按] 2.安 3.案
:backspace show xi'an|  [1.西安] 2.西 3.洗 4.喜
:left      show xi'a|n  [1.西安] 2.西 3.洗 4.喜
:down      show xi'a|n  1.西安 [2.西] 3.洗 4.喜
1          commit 西安, hide
,          commit ，, hide
f          show f|  [1.放] 2.方 3.法 4.饭 5.反
a          show fa|  [1.法] 2.放 3.方 4.饭 5.反
n          show fan|  [1.饭] 2.反 3.放 4.方
g          show fang|  [1.放] 2.方
a          show fang a|  [1.方案] 2.放 3.方
n          show fang an|  [1.方案] 2.反感 3.放 4.方 5.饭 >
2          commit 反感, hide
:text      hide
f          show f|  [1.放] 2.方 3.法 4.饭 5.反
a          show fa|  [1.法] 2.放 3.方 4.饭 5.反
n          show fan|  [1.饭] 2.反 3.放 4.方
g          show fang|  [1.放] 2.方
a          show fang a|  [1.方案] 2.放 3.方
n          show fan gan|  [1.反感] 2.方案 3.放 4.方 5.饭 >
:password  hide
n          hide, pass through
i          hide, pass through
2          hide, pass through
:text      hide
n          show n|  [1.你] 2.能 3.年 4.女 5.尼 >
:page_down show n|  [1.泥] 2.拟 3.逆 4.腻 5.倪 <
:enter     commit n, hide
:text      hide
"          commit “, hide
n          show n|  [1.你] 2.能 3.年 4.女 5.尼 >
i          show ni|  [1.你] 2.尼 3.泥 4.拟 5.逆 >
,          commit 你，, hide
m          show m|  [1.吗] 2.们 3.门 4.马 5.妈 >
:shift     show m|  [1.吗] 2.们 3.门 4.马 5.妈 >, pass through
(release)  commit m, hide, pass through, now in English
p          hide, pass through
3          hide, pass through
:shift     hide, pass through
(release)  hide, pass through, now in Chinese
.          commit 。, hide
"          commit ”, hide
3          hide, pass through
.          hide, pass through
1          hide, pass through
x          show x|  [1.想] 2.下 3.先 4.西 5.学 >
i          show xi|  [1.西] 2.洗 3.喜 4.想 5.下 >
'          show xi'|  [1.西] 2.洗 3.喜
a          show xi'a|  [1.西安] 2.西 3.洗 4.喜
2          show 西a|  [1.啊] 2.爱 3.按 4.安 5.案
:chinese   show 西a|  [1.啊] 2.爱 3.按 4.安 5.案
:english   commit 西a, hide, now in English
:password  hide
:shift     hide, pass through
(release)  hide, pass through
:chinese   hide, now in Chinese
# phrase, pinyin, weight
反感	fan gan	1
你	ni	1
西	xi	1
西安	xi an	1
:text      hide
f          show f|  [1.放] 2.方 3.法 4.饭 5.反
a          show fa|  [1.法] 2.放 3.方 4.饭 5.反
n          show fan|  [1.饭] 2.反 3.放 4.方
g          show fang|  [1.放] 2.方
a          show fang a|  [1.方案] 2.放 3.方
n          show fan gan|  [1.反感] 2.方案 3.放 4.方 5.饭 >
:forget    yes, show fang an|  [1.方案] 2.反感 3.放 4.方 5.饭 >
1          commit 方案, hide
:forget    no, hide
:forget    no, hide
:forget    no, hide
:password  hide
:forget    yes, hide
# phrase, pinyin, weight
方案	fang an	1
你	ni	1
西安	xi an	1
