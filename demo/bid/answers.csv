tender,amendment,document,clause,answer,writer
school,0,spec.txt,2,Method statement,ann
school,0,spec.txt,2.1,Price schedule,bo
school,0,spec.txt,3.1,Payment terms,bo
