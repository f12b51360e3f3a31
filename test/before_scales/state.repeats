“Öï]tsh ‘û‘yAc³Ff£¯Ì×<hïµîk}ä±÷P1