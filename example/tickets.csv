ticket,member,kg,yield,grade,status,note
101,1,1840,17.6,extra virgin,,
102,2,2210.5,18.25,extra virgin,,
103,5,960,21.4,virgin,,
103,5,960,21.4,virgin,void,Entered twice
104,1,1525,22.1,virgin,,
105,12,3080,19.85,extra virgin,,
106,5,740,24.3,lampante,,Picked off the ground
107,2,1190,same,virgin,,
