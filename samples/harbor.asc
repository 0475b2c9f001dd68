ncols 48
nrows 40
xllcorner 431000
yllcorner 5802000
cellsize 25
NODATA_value -9999
-4.17 -3.72 -3.27 -2.82 -2.36 -1.89 -1.41 -0.93 -0.46 0.00 1.82 5.69 7.36 7.50 6.79 5.90 5.39 5.28 5.38 5.52 5.65 5.76 5.85 5.91 5.93 5.93 5.91 5.88 5.81 5.73 5.64 5.54 5.45 5.37 5.28 5.30 5.51 5.87 6.37 6.94 7.56 8.19 8.82 9.39 9.90 10.30 10.55 10.65
-4.50 -4.05 -3.60 -3.15 -2.69 -2.23 -1.75 -1.26 -0.78 -0.31 0.20 2.82 6.29 7.14 6.95 6.08 5.25 4.87 4.83 4.91 5.02 5.12 5.21 5.24 5.27 5.28 5.24 5.20 5.14 5.07 5.01 4.91 4.84 4.76 4.69 4.65 4.81 5.14 5.60 6.16 6.79 7.43 8.07 8.69 9.26 9.72 10.05 10.25
-4.80 -4.35 -3.90 -3.45 -3.00 -2.54 -2.06 -1.57 -1.08 -0.59 -0.13 0.81 3.92 6.18 6.57 5.99 5.05 4.36 4.11 4.10 4.17 4.23 4.29 4.34 4.35 4.34 4.33 4.28 4.24 4.17 4.11 4.05 3.99 3.94 3.90 3.84 3.94 4.22 4.66 5.22 5.84 6.50 7.18 7.86 8.46 8.99 9.42 9.71
-5.04 -4.59 -4.14 -3.69 -3.24 -2.79 -2.32 -1.83 -1.33 -0.83 -0.35 0.09 1.96 4.93 5.86 5.67 4.76 3.86 3.37 3.25 3.24 3.29 3.33 3.34 3.35 3.33 3.31 3.28 3.24 3.21 3.17 3.15 3.12 3.08 3.04 3.02 3.07 3.32 3.73 4.27 4.89 5.57 6.30 6.99 7.67 8.26 8.78 9.16
-5.22 -4.77 -4.32 -3.87 -3.42 -2.97 -2.50 -2.01 -1.50 -0.99 -0.50 -0.03 0.98 3.63 5.12 5.22 4.43 3.40 2.74 2.49 2.43 2.43 2.42 2.42 2.42 2.40 2.38 2.36 2.35 2.34 2.32 2.33 2.33 2.31 2.32 2.32 2.34 2.53 2.93 3.44 4.08 4.77 5.49 6.23 6.96 7.62 8.20 8.67
-5.32 -4.87 -4.42 -3.97 -3.52 -3.07 -2.61 -2.11 -1.59 -1.07 -0.56 -0.09 0.63 2.91 4.57 4.77 4.06 2.97 2.22 1.86 1.75 1.71 1.67 1.63 1.61 1.57 1.56 1.56 1.58 1.60 1.62 1.65 1.67 1.70 1.74 1.75 1.78 1.95 2.30 2.81 3.43 4.13 4.87 5.65 6.41 7.10 7.74 8.27
-5.35 -4.90 -4.45 -4.00 -3.55 -3.10 -2.64 -2.13 -1.60 -1.07 -0.55 -0.07 0.61 2.75 4.29 4.44 3.65 2.56 1.77 1.37 1.20 1.12 1.04 0.96 0.90 0.87 0.86 0.86 0.92 0.96 1.04 1.13 1.20 1.27 1.32 1.37 1.39 1.54 1.89 2.37 2.99 3.69 4.45 5.22 6.01 6.76 7.43 8.01
-5.34 -4.89 -4.44 -3.99 -3.54 -3.09 -2.61 -2.09 -1.55 -1.01 -0.49 -0.01 0.78 2.92 4.13 4.11 3.22 2.14 1.37 0.99 0.79 0.63 0.50 0.38 0.28 0.24 0.22 0.26 0.32 0.44 0.57 0.70 0.82 0.93 1.04 1.10 1.16 1.29 1.62 2.10 2.72 3.41 4.19 4.98 5.78 6.55 7.26 7.85
-5.30 -4.85 -4.40 -3.95 -3.50 -3.04 -2.55 -2.02 -1.46 -0.91 -0.39 0.03 1.06 3.09 3.87 3.63 2.71 1.70 1.03 0.66 0.42 0.23 0.03 -0.14 -0.27 -0.35 -0.37 -0.31 -0.20 -0.04 0.15 0.34 0.53 0.68 0.83 0.93 1.00 1.15 1.49 1.96 2.58 3.27 4.05 4.87 5.68 6.46 7.17 7.80
-5.26 -4.81 -4.36 -3.91 -3.46 -3.00 -2.49 -1.94 -1.37 -0.81 -0.29 0.10 1.25 2.85 3.22 2.88 2.07 1.29 0.77 0.42 0.15 -0.12 -0.37 -0.58 -0.75 -0.85 -0.87 -0.79 -0.65 -0.45 -0.21 0.06 0.30 0.51 0.68 0.80 0.89 1.07 1.42 1.93 2.54 3.25 4.02 4.84 5.67 6.47 7.18 7.82
-5.24 -4.79 -4.34 -3.89 -3.44 -2.98 -2.45 -1.88 -1.30 -0.73 -0.21 0.18 1.21 2.21 2.34 2.05 1.49 0.97 0.58 0.26 -0.04 -0.34 -0.64 -0.90 -1.07 -1.20 -1.20 -1.12 -0.95 -0.72 -0.43 -0.14 0.14 0.38 0.59 0.74 0.85 1.06 1.43 1.96 2.58 3.30 4.09 4.93 5.74 6.54 7.27 7.89
-5.27 -4.82 -4.37 -3.92 -3.47 -3.00 -2.46 -1.88 -1.28 -0.70 -0.18 0.20 1.13 1.85 1.90 1.66 1.24 0.86 0.51 0.22 -0.11 -0.43 -0.72 -0.99 -1.21 -1.32 -1.34 -1.25 -1.08 -0.81 -0.51 -0.21 0.09 0.35 0.55 0.72 0.84 1.09 1.50 2.05 2.71 3.44 4.25 5.08 5.90 6.67 7.39 7.98
-5.34 -4.89 -4.44 -3.99 -3.54 -3.07 -2.53 -1.93 -1.32 -0.73 -0.20 0.20 1.26 2.22 2.34 2.02 1.48 0.96 0.57 0.26 -0.04 -0.35 -0.64 -0.91 -1.10 -1.21 -1.23 -1.13 -0.97 -0.73 -0.44 -0.15 0.14 0.38 0.58 0.72 0.87 1.19 1.64 2.21 2.88 3.66 4.46 5.28 6.09 6.87 7.55 8.11
-5.44 -4.99 -4.54 -4.09 -3.64 -3.18 -2.63 -2.03 -1.41 -0.80 -0.25 0.15 1.38 2.89 3.22 2.81 2.00 1.22 0.72 0.39 0.11 -0.16 -0.42 -0.64 -0.80 -0.91 -0.91 -0.82 -0.67 -0.46 -0.22 0.04 0.28 0.49 0.66 0.78 0.97 1.33 1.83 2.42 3.14 3.90 4.72 5.55 6.34 7.08 7.72 8.24
-5.56 -5.11 -4.66 -4.21 -3.76 -3.30 -2.76 -2.16 -1.52 -0.90 -0.33 0.07 1.28 3.25 3.85 3.51 2.53 1.54 0.93 0.56 0.34 0.11 -0.09 -0.27 -0.38 -0.46 -0.46 -0.40 -0.29 -0.11 0.08 0.29 0.47 0.63 0.78 0.87 1.13 1.52 2.06 2.70 3.44 4.21 5.04 5.83 6.62 7.31 7.92 8.36
-5.66 -5.21 -4.76 -4.31 -3.86 -3.41 -2.88 -2.27 -1.63 -0.99 -0.41 0.02 1.08 3.25 4.11 3.89 2.89 1.84 1.14 0.79 0.60 0.43 0.29 0.18 0.09 0.03 0.04 0.07 0.17 0.29 0.43 0.57 0.69 0.81 0.90 1.03 1.32 1.77 2.35 3.03 3.78 4.58 5.37 6.17 6.91 7.56 8.10 8.48
-5.73 -5.28 -4.83 -4.38 -3.93 -3.48 -2.95 -2.34 -1.69 -1.04 -0.45 0.01 1.01 3.25 4.25 4.11 3.15 2.09 1.39 1.07 0.94 0.82 0.73 0.65 0.61 0.58 0.58 0.60 0.65 0.73 0.82 0.90 0.98 1.05 1.11 1.28 1.63 2.12 2.73 3.45 4.21 5.00 5.79 6.56 7.26 7.86 8.31 8.62
-5.73 -5.28 -4.83 -4.38 -3.93 -3.48 -2.94 -2.32 -1.66 -1.01 -0.41 0.03 1.23 3.61 4.55 4.38 3.42 2.41 1.80 1.54 1.45 1.41 1.36 1.32 1.30 1.28 1.28 1.29 1.32 1.35 1.39 1.44 1.47 1.50 1.55 1.76 2.15 2.69 3.33 4.04 4.81 5.58 6.35 7.06 7.71 8.22 8.60 8.78
-5.65 -5.20 -4.75 -4.30 -3.85 -3.39 -2.83 -2.19 -1.52 -0.87 -0.29 0.17 2.00 4.51 5.17 4.81 3.84 2.95 2.48 2.36 2.34 2.34 2.35 2.34 2.33 2.34 2.34 2.32 2.32 2.31 2.32 2.31 2.30 2.27 2.34 2.59 3.02 3.57 4.21 4.91 5.65 6.39 7.11 7.76 8.30 8.74 9.01 9.08
-5.49 -5.04 -4.59 -4.14 -3.69 -3.20 -2.60 -1.94 -1.27 -0.64 -0.10 0.80 3.60 5.56 5.90 5.28 4.32 3.64 3.39 3.39 3.45 3.51 3.55 3.60 3.62 3.62 3.61 3.59 3.56 3.51 3.47 3.42 3.36 3.32 3.40 3.68 4.10 4.66 5.28 5.97 6.66 7.36 7.99 8.56 9.02 9.33 9.48 9.44
-5.25 -4.80 -4.35 -3.90 -3.45 -2.89 -2.25 -1.58 -0.93 -0.34 0.16 2.38 5.49 6.34 6.16 5.30 4.52 4.14 4.10 4.19 4.30 4.40 4.48 4.53 4.58 4.58 4.57 4.54 4.48 4.42 4.34 4.26 4.18 4.12 4.23 4.54 4.97 5.52 6.14 6.80 7.48 8.12 8.69 9.20 9.56 9.79 9.86 9.72
-4.96 -4.51 -4.06 -3.61 -3.10 -2.49 -1.82 -1.16 -0.54 -0.02 1.28 4.40 5.97 6.16 5.47 4.62 4.11 3.98 4.06 4.20 4.32 4.42 4.51 4.58 4.60 4.60 4.60 4.54 4.48 4.41 4.35 4.25 4.17 4.14 4.31 4.64 5.11 5.69 6.32 7.00 7.68 8.31 8.87 9.35 9.68 9.87 9.86 9.71
-4.64 -4.19 -3.74 -3.27 -2.68 -2.03 -1.36 -0.73 -0.17 0.50 2.90 5.00 5.41 4.94 4.07 3.41 3.18 3.20 3.30 3.41 3.51 3.60 3.67 3.70 3.73 3.71 3.70 3.66 3.60 3.54 3.47 3.40 3.34 3.37 3.59 3.99 4.53 5.15 5.84 6.55 7.28 7.94 8.53 9.01 9.36 9.55 9.55 9.41
-4.33 -3.88 -3.43 -2.88 -2.25 -1.59 -0.94 -0.36 0.08 1.51 3.75 4.42 4.22 3.41 2.66 2.26 2.18 2.22 2.29 2.37 2.43 2.48 2.52 2.54 2.55 2.53 2.50 2.46 2.41 2.37 2.33 2.29 2.25 2.33 2.62 3.08 3.68 4.37 5.11 5.88 6.63 7.35 7.97 8.51 8.88 9.09 9.13 9.03
-4.06 -3.61 -3.11 -2.52 -1.88 -1.22 -0.61 -0.08 0.53 2.27 3.44 3.55 3.01 2.25 1.71 1.52 1.48 1.51 1.55 1.58 1.62 1.64 1.66 1.65 1.62 1.60 1.55 1.53 1.48 1.45 1.44 1.44 1.43 1.55 1.88 2.38 3.01 3.73 4.52 5.33 6.12 6.87 7.53 8.09 8.50 8.77 8.80 8.75
-3.84 -3.39 -2.86 -2.25 -1.60 -0.97 -0.39 0.03 0.93 2.43 2.88 2.73 2.16 1.60 1.27 1.15 1.15 1.15 1.17 1.18 1.18 1.17 1.15 1.12 1.09 1.05 1.00 0.97 0.95 0.95 0.97 0.98 1.02 1.14 1.48 1.98 2.63 3.36 4.15 4.98 5.80 6.58 7.26 7.86 8.30 8.57 8.66 8.63
-3.71 -3.25 -2.70 -2.09 -1.45 -0.84 -0.28 0.11 1.03 2.10 2.28 2.09 1.67 1.30 1.11 1.03 1.02 1.01 0.99 0.98 0.94 0.91 0.86 0.81 0.75 0.72 0.68 0.65 0.66 0.68 0.70 0.76 0.80 0.94 1.27 1.76 2.40 3.14 3.92 4.76 5.57 6.37 7.08 7.67 8.17 8.48 8.60 8.58
-3.65 -3.18 -2.64 -2.04 -1.42 -0.81 -0.26 0.11 0.89 1.64 1.73 1.61 1.37 1.16 1.05 1.01 0.99 0.95 0.92 0.88 0.82 0.75 0.68 0.60 0.52 0.47 0.45 0.44 0.46 0.51 0.56 0.64 0.73 0.82 1.13 1.61 2.22 2.93 3.70 4.53 5.34 6.14 6.87 7.51 8.04 8.40 8.57 8.58
-3.65 -3.20 -2.67 -2.08 -1.47 -0.88 -0.32 0.05 0.67 1.29 1.34 1.29 1.20 1.12 1.04 1.02 0.97 0.94 0.87 0.82 0.72 0.63 0.53 0.45 0.37 0.30 0.27 0.29 0.32 0.39 0.47 0.57 0.67 0.77 1.02 1.46 2.04 2.71 3.47 4.28 5.09 5.89 6.65 7.31 7.88 8.29 8.55 8.59
-3.70 -3.25 -2.75 -2.18 -1.59 -1.00 -0.44 0.00 0.47 1.10 1.19 1.20 1.16 1.10 1.08 1.03 1.00 0.95 0.86 0.78 0.68 0.58 0.47 0.36 0.28 0.23 0.22 0.24 0.28 0.37 0.47 0.58 0.68 0.77 0.97 1.33 1.85 2.47 3.19 3.98 4.79 5.59 6.36 7.08 7.69 8.16 8.48 8.61
-3.77 -3.32 -2.84 -2.30 -1.72 -1.14 -0.58 -0.08 0.29 1.03 1.34 1.37 1.30 1.22 1.13 1.08 1.04 0.97 0.89 0.81 0.69 0.59 0.48 0.38 0.31 0.27 0.26 0.29 0.35 0.44 0.54 0.64 0.74 0.84 0.95 1.24 1.67 2.25 2.93 3.67 4.47 5.28 6.06 6.81 7.46 8.00 8.40 8.61
-3.83 -3.38 -2.92 -2.40 -1.84 -1.27 -0.72 -0.20 0.16 0.99 1.70 1.81 1.69 1.47 1.29 1.17 1.10 1.03 0.96 0.87 0.77 0.68 0.58 0.49 0.45 0.41 0.41 0.45 0.50 0.59 0.69 0.77 0.86 0.93 1.01 1.17 1.54 2.04 2.66 3.37 4.14 4.94 5.75 6.52 7.22 7.82 8.28 8.58
-3.86 -3.41 -2.96 -2.46 -1.92 -1.36 -0.81 -0.30 0.08 0.97 2.11 2.39 2.27 1.89 1.51 1.31 1.19 1.13 1.07 0.99 0.90 0.83 0.74 0.70 0.65 0.64 0.64 0.68 0.74 0.82 0.89 0.98 1.03 1.09 1.12 1.20 1.47 1.89 2.45 3.10 3.85 4.64 5.45 6.24 6.98 7.62 8.15 8.52
-3.86 -3.41 -2.95 -2.46 -1.93 -1.39 -0.85 -0.34 0.05 1.01 2.57 3.06 2.92 2.38 1.83 1.52 1.36 1.30 1.25 1.17 1.11 1.05 1.00 0.96 0.93 0.95 0.97 1.02 1.06 1.13 1.19 1.23 1.27 1.31 1.31 1.32 1.49 1.82 2.32 2.94 3.63 4.41 5.22 6.01 6.78 7.46 8.05 8.49
-3.81 -3.36 -2.91 -2.42 -1.90 -1.37 -0.84 -0.34 0.06 1.21 3.12 3.75 3.59 2.90 2.21 1.82 1.65 1.58 1.54 1.50 1.44 1.41 1.37 1.37 1.35 1.37 1.39 1.45 1.49 1.53 1.57 1.62 1.63 1.63 1.61 1.59 1.66 1.93 2.33 2.90 3.56 4.31 5.09 5.89 6.67 7.38 8.02 8.49
-3.73 -3.28 -2.83 -2.34 -1.83 -1.31 -0.80 -0.30 0.11 1.61 3.83 4.48 4.24 3.44 2.68 2.26 2.11 2.07 2.04 2.00 1.98 1.96 1.94 1.95 1.95 1.99 2.00 2.05 2.09 2.13 2.16 2.18 2.16 2.15 2.11 2.05 2.05 2.23 2.58 3.08 3.70 4.41 5.17 5.96 6.72 7.46 8.08 8.60
-3.64 -3.19 -2.74 -2.26 -1.75 -1.24 -0.74 -0.25 0.22 2.20 4.66 5.26 4.94 4.06 3.28 2.89 2.77 2.75 2.76 2.75 2.76 2.76 2.77 2.76 2.79 2.82 2.85 2.89 2.93 2.94 2.97 2.96 2.94 2.90 2.82 2.76 2.69 2.78 3.08 3.51 4.08 4.74 5.46 6.21 6.98 7.68 8.31 8.85
-3.57 -3.12 -2.67 -2.19 -1.69 -1.19 -0.70 -0.22 0.37 2.86 5.48 6.07 5.70 4.80 4.03 3.68 3.60 3.62 3.67 3.70 3.72 3.75 3.76 3.80 3.83 3.86 3.91 3.92 3.96 3.96 3.95 3.93 3.88 3.81 3.73 3.63 3.53 3.56 3.78 4.16 4.67 5.27 5.96 6.67 7.39 8.07 8.69 9.20
-3.54 -3.09 -2.64 -2.16 -1.68 -1.18 -0.70 -0.22 0.43 3.27 6.20 6.84 6.49 5.59 4.84 4.52 4.48 4.53 4.59 4.66 4.72 4.77 4.81 4.87 4.89 4.93 4.95 4.99 4.98 4.99 4.95 4.91 4.84 4.76 4.65 4.54 4.40 4.38 4.54 4.87 5.34 5.91 6.53 7.20 7.90 8.54 9.12 9.61
-3.57 -3.12 -2.67 -2.21 -1.73 -1.24 -0.76 -0.29 0.26 3.07 6.55 7.38 7.20 6.33 5.56 5.19 5.14 5.21 5.31 5.41 5.49 5.56 5.63 5.69 5.72 5.76 5.79 5.79 5.78 5.76 5.72 5.66 5.57 5.46 5.34 5.22 5.07 5.02 5.16 5.45 5.89 6.42 7.03 7.67 8.31 8.92 9.48 9.94
