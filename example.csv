tag,sex,sire,dam,mate
101,ram,,,no
102,ewe,,,no
201,ram,101,102,yes
202,ewe,101,102,no
203,ram,103,104,no
301,ram,203,202,yes
302,ram,203,204,yes
303,ewe,201,205,yes
304,ewe,201,204,yes
