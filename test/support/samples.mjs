export const firstRow = "vehicle,entry,exit,entered,left,toll";
