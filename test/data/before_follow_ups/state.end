
1208699898 16573 34 2 6431
