beam stud
outer bark
212 187 2O4 198
