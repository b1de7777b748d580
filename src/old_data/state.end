
2912924385 26598 44 2 5222
